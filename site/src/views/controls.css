.controls { display: flex; flex-direction: column; gap: 4px }

.prompt { margin: 0; color: var(--faded); font-size: 0.9rem }
.prompt.reply { color: var(--gold); font-weight: 700 }

.buttons { display: flex; gap: 8px; margin-top: auto }
.buttons button { min-height: 42px }
#end-week { flex: 1; font-size: 1.05rem; font-weight: 700 }
.career { display: grid; grid-template-columns: 7.3em auto minmax(0, 1fr); gap: 6px }
.career button { padding: 0 8px; line-height: 1.15 }
.career #suggest { grid-column: -3 }
.career #end-week { padding: 0 4px; white-space: normal }
#make-amends { flex-direction: column; gap: 0; padding: 0 }
#make-amends small { color: var(--faded) }
#make-amends b { color: var(--gold) }

.warnings { margin: 0; padding: 0; font-size: 0.9rem; list-style: none }
.warnings li { display: flex; gap: 7px; align-items: center; margin: 0; color: var(--alarm); line-height: 1.45 }
.warnings .lost { font-weight: 700 }
.warnings .thirst { color: #f0a35e }
.warnings .safe { color: var(--calm) }

@media (max-width: 899px) {
  .controls { position: sticky; bottom: 0; z-index: 3; order: 1; gap: 2px; padding: 6px 10px 8px; border-radius: 14px 14px 0 0; box-shadow: 0 -4px 14px #0007 }
  .prompt, .warnings { font-size: 0.82rem }
  .buttons { margin-top: 2px }
}
