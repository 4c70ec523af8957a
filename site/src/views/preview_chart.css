.preview {
  display: grid;
  grid-template: 1fr auto / auto repeat(5, minmax(0, 1fr));
  gap: 4px;
  padding-block: 8px 6px;
}

.column { display: grid; grid-template: 24px 1fr 1fr 24px / minmax(0, 1fr); gap: 0; align-items: center }

.labels { padding-right: 8px; font-size: 0.9rem; font-weight: 700 }
.labels p { margin: 0 }
.labels small { color: var(--faded); font-weight: 400 }
h2 { margin: 0; color: var(--faded); font: 700 0.7rem var(--font-sans); letter-spacing: 0.09em; text-transform: uppercase }

button.column { padding: 0 8px; border-radius: 8px; background: #1d465e; text-align: left; cursor: pointer }
button.season-dry { background: #4d3f22 }
button.season-runoff { background: #2c3d45 }
button[aria-pressed="true"] { box-shadow: inset 0 0 0 2px var(--paper) }

.title { font-size: 0.8rem }
.title, .title small { line-height: 1.05 }
.title small { color: var(--faded); font-size: 0.9em; font-style: italic }
.power { color: var(--gold); font-size: 0.9rem; font-weight: 700 }
.idle { color: var(--faded); font-weight: 400 }

.gauge { display: flex; gap: 5px; align-items: center }
.gauge b { min-width: 1.1em; border-radius: 4px; text-align: center }
.gauge svg { flex: 1; min-width: 0; max-width: 100px; height: 28px }
.flood b { background: var(--alarm); color: var(--night) }
.thirst b { background: #f0a35e; color: var(--night) }

rect { fill: none; stroke: #ffffff45; transition: fill 0.2s }
rect.traveling { fill: #6cc4f0; stroke: none }
rect.planned { fill: var(--gold); stroke: none }
rect.excess { fill: var(--alarm) }
.limit { stroke: var(--alarm); stroke-width: 1.5 }
.need { stroke: var(--calm); stroke-width: 3 }

.legend { display: flex; flex-wrap: wrap; grid-column: 1 / -1; gap: 0 14px; margin: 0; color: var(--faded); font-size: 0.75rem }
.legend em { margin-left: auto }
.legend span::before { content: ""; display: inline-block; width: 8px; height: 11px; margin-right: 5px; border-radius: 2px; vertical-align: -1px }
.legend .traveling::before { background: #6cc4f0 }
.legend .planned::before { background: var(--gold) }
.legend .needed::before { width: 16px; height: 3px; background: var(--calm); vertical-align: 2px }

@media (max-width: 899px) {
  /* The columns share their rows, which grow if larger text needs it. */
  .preview { grid-template-rows: minmax(26px, auto) repeat(2, minmax(37px, auto)) minmax(22px, auto) auto; gap: 0 2px; padding: 6px 8px; border-radius: 0 }
  .column { grid-row: span 4; grid-template-rows: subgrid }
  button.column { padding: 0 2px; text-align: center }
  .labels { padding-right: 2px; font-size: 0.78rem; line-height: 1.2 }
  .labels small, .title small { display: block }
  .title { font-size: 0.68rem }
  .gauge { flex-direction: column; gap: 0; line-height: 1.2 }
  .gauge svg { flex: none; width: 100%; height: 18px }
  .legend { margin-top: 6px }
  .legend em { margin-left: 0 }
}

@media (min-width: 900px) and (max-height: 720px) {
  .legend { display: none }
}
