{"climate":"gentle","year":157,"moves":[],"bests":[],"career":{"number":157,"steps":[{"week":[]},{"week":[{"card":34,"gate":"runs"},{"card":36,"gate":"runs"},{"card":41,"gate":"runs"},{"card":44,"gate":"runs"}]},{"week":[{"card":8,"gate":"runs"},{"card":13,"gate":"runs"},{"card":16,"gate":"runs"}]},{"week":[]},{"week":[{"card":19,"gate":"runs"},{"card":20,"gate":"runs"},{"card":27,"gate":"runs"}]},{"week":[{"card":35,"gate":"runs"},{"card":38,"gate":"runs"},{"card":42,"gate":"runs"}]},{"week":[{"card":6,"gate":"suit"},{"card":10,"gate":"suit"}]},{"week":[{"card":9,"gate":"pairs"},{"card":11,"gate":"pairs"},{"card":48,"gate":"pairs"},{"card":49,"gate":"pairs"},{"card":22,"gate":"runs"},{"card":25,"gate":"runs"},{"card":28,"gate":"runs"},{"card":32,"gate":"runs"}]},{"week":[]},{"week":[{"card":0,"gate":"pairs"},{"card":3,"gate":"pairs"}]},{"week":[]},{"week":[]},{"week":[]},{"week":[]},{"winter":{"dam":0,"alderford_levee":0,"saltmouth_levee":0,"has_marsh_mill":false}},{"week":[]},{"week":[{"card":19,"gate":"runs"},{"card":20,"gate":"runs"},{"card":25,"gate":"runs"},{"card":29,"gate":"runs"}]},{"week":[{"card":17,"gate":"runs"},{"card":21,"gate":"runs"},{"card":26,"gate":"runs"}]},{"week":[]},{"week":[{"card":0,"gate":"pairs"},{"card":2,"gate":"pairs"},{"card":4,"gate":"runs"},{"card":8,"gate":"runs"},{"card":12,"gate":"runs"},{"card":18,"gate":"runs"}]},{"week":[{"card":14,"gate":"suit"},{"card":34,"gate":"suit"},{"card":50,"gate":"suit"}]},{"week":[{"card":13,"gate":"pairs"},{"card":15,"gate":"pairs"},{"card":40,"gate":"pairs"},{"card":42,"gate":"pairs"},{"card":3,"gate":"runs"},{"card":7,"gate":"runs"},{"card":11,"gate":"runs"}]},{"week":[{"card":37,"gate":"runs"},{"card":43,"gate":"runs"},{"card":44,"gate":"runs"},{"card":48,"gate":"runs"}]},{"week":[{"card":36,"gate":"runs"},{"card":41,"gate":"runs"},{"card":46,"gate":"runs"},{"card":51,"gate":"runs"}]},{"week":[{"card":30,"gate":"runs"},{"card":33,"gate":"runs"},{"card":38,"gate":"runs"}]},{"week":[]},{"week":[]},{"week":[]},{"week":[]},{"week":[]},{"winter":{"dam":0,"alderford_levee":0,"saltmouth_levee":0,"has_marsh_mill":false}}]}}
