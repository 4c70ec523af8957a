h2 { margin: 0 0 8px; font: italic 600 1.7rem / 1.15 var(--font-heading); outline: none }

.welcome {
  position: absolute;
  right: 17%;
  bottom: 13%;
  z-index: 2;
  width: 370px;
  padding: 16px 20px;
  border-radius: 14px;
  background: #10232ef0;
  box-shadow: 0 8px 30px #0006;
}

.welcome p { margin: 0 0 12px }

.help { width: min(760px, 100vw - 24px); max-width: none }

.gates { display: grid; grid-template-columns: repeat(auto-fit, minmax(190px, 1fr)); gap: 8px; margin: 14px 0; padding: 0; list-style: none }
.gates li { display: grid; gap: 4px; align-content: start; justify-items: start; margin: 0; padding: 10px 12px; border-radius: 10px; background: #1d465e; font-size: 0.88rem }

h3 { margin: 0 0 6px; font: italic 600 1.25rem var(--font-heading) }

.year-rules, .career-rules { display: grid; grid-template-columns: auto 1fr; gap: 7px 16px; margin: 0 0 12px }
dt { color: var(--gold); font-size: inherit; font-weight: 700 }
dt, dd { margin: 0 }

.skies, .goals { display: flex; flex-wrap: wrap; gap: 2px 16px; margin: 0; padding: 0; list-style: none }
.skies li, .goals li { display: flex; gap: 5px; align-items: center; margin: 0 }
.prices { margin: 0; padding: 0; list-style: none }

@media (max-width: 899px) {
  .welcome { position: static; order: -1; width: auto; padding: 12px 14px; border-radius: 0; background: var(--panel); box-shadow: none }
  .welcome h2 { font-size: 1.3rem }
}
