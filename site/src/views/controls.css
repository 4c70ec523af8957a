.controls { display: flex; flex-direction: column; gap: 4px }

.prompt { margin: 0; color: var(--faded); font-size: 0.9rem }
.prompt.complaint { color: var(--gold); font-weight: 700 }

.buttons { display: flex; gap: 8px; margin-top: auto }
.buttons button { min-height: 42px }
#end-week { flex: 1; font-size: 1.05rem; font-weight: 700 }
