.scoreboard { display: flex; gap: 22px; margin: 0 }
.scoreboard div { display: flex; gap: 7px; align-items: center }

dt, dd { margin: 0; color: var(--faded); font-size: 0.85rem; font-weight: 400; white-space: nowrap }
b { color: var(--paper); font-size: 1.25rem; font-variant-numeric: tabular-nums }
.power b { color: var(--gold) }

.hearts { display: flex; gap: 2px; color: var(--alarm) }
.hearts span { display: flex }
.hearts :global(svg) { width: 20px; height: 20px; fill: currentColor }
.lost { color: #6b8794; animation: break 0.9s }
.hearts .lost :global(svg) { fill: none }

@keyframes break { 40% { scale: 1.9; color: var(--alarm) } }

.census {
  position: absolute;
  right: 8px;
  bottom: 6px;
  display: flex;
  gap: 12px;
  margin: 0;
  padding: 2px 12px;
  border-radius: 99px;
  background: #10232ed0;
  font-size: 0.78rem;
  list-style: none;
}

.census li { margin: 0 }

@media (max-width: 899px) {
  .scoreboard { flex: 1 0 100%; flex-wrap: wrap; gap: 0 6px; justify-content: space-between; order: 1 }
  .scoreboard div { gap: 4px }
  dt, dd { font-size: 0.75rem }
  b { font-size: 1.05rem }
}
