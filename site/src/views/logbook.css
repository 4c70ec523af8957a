.logbook { width: min(800px, 100vw - 24px); max-width: none }
h2 { font: italic 600 1.6rem var(--font-heading) }
