.logbook { width: min(800px, 100vw - 24px); max-width: none }
header { display: flex; align-items: center; justify-content: space-between }
h2 { margin: 0; font: italic 600 1.6rem var(--font-heading) }
small { color: var(--faded); font-style: italic }
