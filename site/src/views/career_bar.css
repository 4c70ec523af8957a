.career-bar { display: flex; gap: 16px; align-items: center; height: 20px; color: var(--faded); font-size: 0.85rem }

p { display: flex; gap: 4px; align-items: center; margin: 0; white-space: nowrap }
b { color: var(--paper) }
.purse b, .purse :global(svg) { color: var(--gold) }

ol { display: flex; flex: 1; gap: 4px; margin: 0; padding: 0; list-style: none }
li { flex: 1; margin: 0; border-bottom: 3px solid var(--panel-edge); font-size: 0.7rem; line-height: 1.3; text-align: center }
.reached { border-color: var(--gold); color: var(--paper) }

@media (max-width: 899px) {
  .career-bar { flex-wrap: wrap; gap: 0 10px; height: auto; padding-inline: 4px; font-size: 0.75rem; line-height: 0.875rem }
  li span { display: none }
}
