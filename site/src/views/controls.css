.controls { display: flex; flex-direction: column; gap: 2px; container-type: inline-size }

.prompt { margin: 0; color: var(--faded); font-size: 0.9rem }
.prompt.reply { color: var(--gold); font-weight: 700 }

.buttons { display: flex; gap: 8px; margin-top: auto }
.buttons button { min-height: 2.625rem; line-height: 1.15 }
#end-week { flex: 1; padding: 0 4px; font-size: 1.05rem; font-weight: 700; white-space: normal }
.career { display: grid; grid-template-columns: 7.3em auto minmax(0, 1fr); gap: 6px }
.career #suggest { grid-column: -3; padding: 0 8px }
#make-amends { flex-direction: column; gap: 0; padding: 0 }
#make-amends small { color: var(--faded) }
#make-amends b { color: var(--gold) }

/* Larger text leaves no room for three buttons, so the offer's place is a row above the others. */
@container (width < 19em) {
  .career { grid-template: var(--offer-row, 2.625rem) auto / auto minmax(0, 1fr) }
  .career :is(#suggest, #end-week) { grid-row: 2 }
  #make-amends { flex-direction: row; grid-column: 1 / -1; gap: 0.3em }
}

.warnings { margin: 0; padding: 0; font-size: 0.9rem; list-style: none }
.warnings li { display: flex; gap: 7px; align-items: center; margin: 0; color: var(--alarm); line-height: 1.45 }
.warnings .lost { font-weight: 700 }
.warnings .thirst { color: #f0a35e }
.warnings .safe { color: var(--calm) }

@media (max-width: 899px) {
  .controls { position: sticky; bottom: 0; z-index: 3; order: 1; padding: 6px 10px 8px; border-radius: 14px 14px 0 0; box-shadow: 0 -4px 14px #0007 }
  .prompt, .warnings { font-size: 0.82rem }

  /* The panel grows upward here, so the offer's row needn't be kept empty. */
  .buttons { --offer-row: auto; margin-top: 2px }
}
