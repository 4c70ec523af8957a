.lake {
  position: relative;
  display: grid;
  grid-template-rows: calc(88 * var(--unit)) 1fr auto;
  background: linear-gradient(#5d7d92, #a9c4cf 40%);
}

.basin {
  position: relative;
  grid-row: 2;
  background: linear-gradient(#8c9a84, #6d7466);
}

.water {
  position: absolute;
  inset: auto 0 0;
  background: linear-gradient(var(--water), #1b5f8c);
  transition: height 0.6s;
}

.water::before {
  content: "";
  position: absolute;
  inset: -7px 0 auto;
  height: 8px;
  background: radial-gradient(18px 9px at 50% 0, transparent 92%, var(--water)) 0 0 / 34px 8px;
  animation: ripple 2.6s linear infinite;
}

@keyframes ripple { to { background-position-x: 34px } }

.brim {
  position: absolute;
  inset: 0 0 auto;
  margin: 0;
  font-size: 0;
  border-top: 2px dashed #b5382a;
}

.slot {
  position: absolute;
  display: grid;
  place-items: center;
  width: 33.33%;
  height: 25%;
  transition: left 0.35s, top 0.35s;
}

.floating {
  width: calc(58 * var(--unit));
  padding: 0;
  border-radius: 12% / 9%;
  box-shadow: 0 2px 6px #06202f80;
  opacity: 1;
  cursor: pointer;
  transition: translate 0.12s, rotate 0.12s, box-shadow 0.12s;
  animation: fall 0.5s ease-out;
}

.floating:hover:enabled { translate: 0 -2px }

.floating[aria-pressed="true"]:enabled {
  translate: 0 -5px;
  rotate: -4deg;
  box-shadow: 0 0 0 4px var(--gold), 0 6px 12px #06202f;
}

.floating:focus-visible { outline: 3px solid white; outline-offset: 4px }

.spilled .floating { rotate: 9deg; box-shadow: 0 0 0 3px var(--alarm) }

@keyframes fall { from { translate: 0 -70px; opacity: 0 } }

footer {
  display: flex;
  grid-row: 3;
  align-items: center;
  justify-content: space-between;
  padding: 2px 4px 2px 14px;
  background: #17496b;
}

.level { margin: 0; font-size: 0.9rem }
