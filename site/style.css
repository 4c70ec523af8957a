@import "stet/look";

@palette { color: #f2b84b; gray: cool }

:root {
  --font-heading: "Iowan Old Style", "Palatino Linotype", Palatino, Georgia, "Liberation Serif", serif;
  --night: #10232e;
  --panel: #193442;
  --panel-edge: #2a4b5c;
  --paper: #fbf5e6;
  --faded: #a9c0cb;
  --ink: #22313a;
  --water: #4aa8d8;
  --gold: #f2b84b;
  --alarm: #ff7d6b;
  --calm: #8fd6a5;
}

:root, .dark { --background: var(--night); --foreground: var(--paper); --card: var(--panel); --popover: var(--panel); --border: var(--panel-edge); --secondary: var(--panel-edge); --muted: var(--panel-edge); --accent: var(--panel-edge) }

/* The board keeps its shape, so on a short screen the whole page narrows to fit. */
main {
  display: grid;
  grid-template-columns: 100%;
  gap: 10px;
  width: min(100% - 32px, max(1020px, (100dvh - 322px - var(--notice-room, 0px) - var(--career-room, 0px)) * 8 / 3));
  margin: 0 auto;
  padding: 10px 0;
}

.masthead { display: flex; flex-wrap: wrap; gap: 4px 20px; align-items: center; justify-content: space-between }

nav { display: flex }

h1 { margin: 0; font: italic 600 1.6rem / 1.2 var(--font-heading) }

.lost-save { display: flex; gap: 12px; align-items: center; justify-content: space-between; padding: 5px 14px }
main:has(.lost-save) { --notice-room: 50px }
main:has(.career-bar) { --career-room: 30px }

/* Inside the board, --unit is one unit of the map. */
.board-frame { container-type: inline-size }

.board {
  --unit: calc(100cqw / 1280);
  position: relative;
  display: grid;
  grid-template-columns: 270fr 170fr 840fr;
  height: calc(480 * var(--unit));
  overflow: hidden;
  border-radius: 14px;
}

.board > * { min-width: 0; min-height: 0 }

.console { display: grid; grid-template-columns: 440fr 840fr; gap: 10px; min-height: 172px }

.panel { padding: 10px 14px; border-radius: 14px; background: var(--panel) }

/* A question may give a list, a line at a time. */
dialog.confirm p { white-space: pre-line }

@media (max-width: 1139px), (max-height: 730px) {
  nav span { display: none }
  nav svg { width: 20px; height: 20px }
}

@media (max-height: 720px) {
  main { gap: 6px; padding: 4px 0 }
  .console { min-height: 150px }
}

/* On a narrow screen the water runs down the page. screen.stet switches the map at this width. */
@media (max-width: 899px) {
  /* At 390 by 800, the preview's Power row has to end above the buttons. */
  main { gap: 6px; width: min(100% - 12px, 540px); padding: 4px 0 0 }
  .masthead { gap: 2px 0; padding-inline: 4px }
  h1 { font-size: min(1.3rem, 5.5vw) }
  .board { --unit: calc(100cqw / 420); grid-template-columns: 100%; height: auto }
  .console { display: contents }

  /* These are too tall to stick to the bottom of the screen, so they go above the board. */
  main:has(.winter, .career-ending) .board-frame { order: 1 }
}

@media (prefers-reduced-motion: reduce) {
  *, ::before, ::after { animation: none !important; transition: none !important }
}
