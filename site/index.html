<!doctype html>
<html lang="en">
<head>
  <meta charset="utf-8">
  <meta name="viewport" content="width=device-width, initial-scale=1">
  <title>A Hand Like a Reservoir</title>
  <meta name="description" content="A card game in which your hand is the lake behind a dam.">
  <link rel="icon" href="/favicon.svg">
  %SCRIPTS%
  %STYLES%
</head>
<body></body>
</html>
