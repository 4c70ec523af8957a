.calendar { display: flex; gap: 10px }
.season { flex-basis: 0; min-width: 0 }

h2 { margin: 0 0 3px; font: 700 0.7rem / 1.2 var(--font-sans); letter-spacing: 0.09em; text-transform: uppercase }
h2 span { font-weight: 400; letter-spacing: 0.02em; text-transform: none }
.season-wet { --tile: #1d465e; color: #a9dcf5 }
.season-dry { --tile: #4d3f22; color: #f5d58f }

ol { display: flex; gap: 3px; margin: 0; padding: 0; list-style: none }

li {
  position: relative;
  display: flex;
  flex: 1 1 0;
  gap: 5px;
  align-items: center;
  justify-content: center;
  min-width: 0;
  height: 42px;
  margin: 0;
  padding-top: 4px;
  border-radius: 7px;
  background: var(--tile);
  transition: background 0.4s, opacity 0.4s;
}

li :global(svg) { flex: none; width: 22px; height: 22px }
.week { position: absolute; top: 2px; left: 5px; font-size: 0.65rem; line-height: 1 }
.rain { font-size: 0.85rem; font-weight: 700; white-space: nowrap }

.sky-storm { background: #41407a; color: #e2dcff }
.past { opacity: 0.5 }
.harmed { box-shadow: inset 0 -4px var(--alarm) }
li[aria-current] { background: var(--paper); color: var(--ink) }

@media (max-width: 1199px) {
  li { flex-direction: column; gap: 0; padding-top: 1px }
  li :global(svg) { width: 17px; height: 17px }
  .rain { font-size: 0.75rem; line-height: 1.3 }
}

@media (max-width: 899px) {
  .calendar { gap: 5px }
  .season { display: flex; flex-direction: column; justify-content: end }
  h2 { letter-spacing: 0.03em }
  .season-dry h2 span { display: none }
  ol { gap: 1px }
  li { height: 3rem; padding-top: 0.75rem; border-radius: 4px }
  .week { left: auto }
  .rain { font-size: min(0.65rem, 3.4vw); letter-spacing: -0.04em }
}
