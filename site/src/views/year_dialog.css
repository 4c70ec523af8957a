h2 { font: italic 600 1.6rem var(--font-heading) }

.climate { align-items: center; padding: 8px 12px; border: 1px solid var(--panel-edge); border-radius: 10px; cursor: pointer }
.climate:has(:checked) { border-color: var(--gold); background: #f2b84b14 }
.climate small { display: block; color: var(--faded) }
.best { margin-left: 10px; color: var(--gold); font-size: 0.8rem }
