.winter {
  --headline-size: 1.5rem;
  --star-size: 32px;
  display: grid;
  grid-template-columns: 27fr min(48%, 480px) 22fr;
  grid-column: 1 / -1;
  gap: 12px 24px;
  outline: none;
}

.result, .spring { display: grid; gap: 6px; align-content: space-between; font-size: 0.9rem }

h2 { display: flex; gap: 6px; align-items: center; margin: 0 0 2px; color: #a9dcf5; font: italic 600 1.2rem / 1.2 var(--font-heading) }
small { color: var(--faded); font: 400 0.8rem var(--font-sans) }
p { margin: 0 }

.works { display: grid; gap: 3px; margin: 0; padding: 0; font-size: 0.85rem; line-height: 1.15; list-style: none; container-type: inline-size }

/* A band joins each work to its prices. */
li { display: grid; grid-template-columns: minmax(0, 1fr) 5.75rem 6.875rem; gap: 4px; align-items: center; margin: 0; padding-left: 8px; border-radius: 8px; background: var(--night) }
li:hover, li:focus-within { background: #1d465e }
li small { display: block; font-size: 0.75rem }

/* With larger text, a work's prices go under its name. */
@container (width < 18rem) {
  .works li { grid-template-columns: 5fr 6fr; padding: 6px }
  .works p { grid-column: 1 / -1 }
}

.offer { display: flex; gap: 6px; align-items: center; min-height: 29px; padding: 0 6px; border: 1px solid var(--panel-edge); border-radius: 8px; font-size: 0.8rem; white-space: nowrap }
.offer:has(:enabled) { cursor: pointer }
.offer:has(:checked) { border-color: var(--gold); background: #f2b84b14 }
.offer input { margin: 0 }
.built { color: var(--calm) }

.accounts { display: grid; grid-template-columns: 1fr auto; gap: 0 8px; margin: 0 }
dt, dd { margin: 0; font-size: inherit }
dd { color: var(--gold); font-weight: 700; text-align: right }
button { min-height: 42px; font-weight: 700 }

@media (max-width: 899px) {
  .winter { grid-template-columns: 100%; scroll-margin-top: 100vh }
  .result { justify-items: center; text-align: center }
  .offer { min-height: 42px }
}
