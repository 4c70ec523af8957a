.ending {
  display: flex;
  flex-wrap: wrap;
  grid-column: 1 / -1;
  gap: 14px 40px;
  align-items: center;
  justify-content: center;
  padding: 16px 32px;
  animation: rise 0.6s;
}

@keyframes rise { from { translate: 0 24px; opacity: 0 } }

.verdict { flex: 1 1 260px }
h2 { margin: 0 0 4px; font: italic 600 var(--headline-size, 2rem) / 1.1 var(--font-heading) }
p { margin: 0; color: var(--faded) }

.stars { display: flex; gap: 22px; margin: 0; padding: 0; list-style: none }
li { display: grid; gap: 4px; justify-items: center; align-content: start; margin: 0; color: #8ba5b1; font-size: 0.85rem; text-align: center }
li :global(svg) { width: var(--star-size, 52px); height: var(--star-size, 52px); stroke-width: 1.2 }
.won { color: var(--gold) }
.won :global(svg) { fill: currentColor; animation: shine 1.2s }

@keyframes shine { 0%, 35% { scale: 0 } 70% { scale: 1.25; rotate: 15deg } }

.total { margin-top: 4px; color: var(--gold) }
.history { flex: 0 1 370px; font-size: 0.85rem }
.history ol { margin: 0 0 4px; padding: 0 }
.history li { display: flex; flex-wrap: wrap; gap: 0 6px; color: var(--paper); line-height: 1.4 }
.history li span { margin-left: auto }
.history em { color: var(--alarm) }

.choices { display: grid; flex: 0 1 220px; gap: 8px }

@media (min-width: 900px) {
  .career-ending { flex-wrap: nowrap }
}

@media (max-width: 899px) {
  .ending { position: sticky; bottom: 0; z-index: 3; gap: 10px; padding: 14px; border-radius: 14px 14px 0 0; box-shadow: 0 -4px 14px #0007; text-align: center }
  .career-ending { position: static; border-radius: 14px; box-shadow: none }
  h2 { font-size: 1.6rem }
  .verdict, .choices { flex-basis: 100% }
  .choices { grid-template-columns: 1fr 1fr }
  .choices .primary { grid-column: 1 / -1 }
  li :global(svg) { width: 36px; height: 36px }
}
