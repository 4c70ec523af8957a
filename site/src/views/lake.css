.lake {
  position: relative;
  display: grid;
  grid-template-rows: calc(88 * var(--unit)) 1fr auto;
}

/* The rain is a tile of streaks, and a heavier sky has a smaller tile. */
.sky {
  --streak: linear-gradient(transparent, transparent);
  display: flex;
  gap: 10px;
  align-items: start;
  padding: calc(9 * var(--unit)) 14px 0;
  background:
    var(--streak) 0 0 / var(--tile) 46px,
    var(--streak) calc(var(--tile) / 2) 23px / var(--tile) 46px,
    linear-gradient(var(--cloud), var(--haze));
  animation: pour 0.7s linear 10;
}

.sky:not(.sky-sun) { --streak: radial-gradient(1px 9px, #ffffff40 70%, transparent) }
.sky-sun { --cloud: #f3c35e; --haze: #f7e7b9; --tile: 90px; color: var(--ink) }
.sky-drizzle { --cloud: #4f7f9e; --haze: #b9d3dc; --tile: 90px }
.sky-showers { --cloud: #436a85; --haze: #9db8c6; --tile: 52px }
.sky-downpour { --cloud: #33506a; --haze: #7d97aa; --tile: 30px }
.sky-storm { --cloud: #2a2a52; --haze: #6b7194; --tile: 18px }

@keyframes pour { to { background-position: 0 92px, calc(var(--tile) / 2) 115px, 0 0 } }

.sky :global(svg) { width: calc(32 * var(--unit)); height: calc(32 * var(--unit)) }
.forecast { margin: 0; font-size: max(12px, 15 * var(--unit)); font-weight: 700; line-height: 1.15; text-shadow: 0 0 4px var(--cloud), 0 0 8px var(--cloud) }
.forecast small { display: block; color: inherit; font-weight: 400 }

.basin {
  position: relative;
  grid-row: 2;
  border-top: 3px solid #c8503c;
  background: repeating-linear-gradient(176deg, #0000 0 26px, #0000000f 26px 47px), linear-gradient(#84765e, #594f41);
}

.water {
  position: absolute;
  inset: auto 0 0;
  background: linear-gradient(var(--water), #1b5f8c);
  transition: height 0.6s;
}

.water::before {
  content: "";
  position: absolute;
  inset: -7px 0 auto;
  height: 8px;
  background: radial-gradient(18px 9px at 50% 0, transparent 92%, var(--water)) 0 0 / 34px 8px;
  animation: ripple 2.6s linear 3;
}

@keyframes ripple { to { background-position-x: 34px } }

.rocks {
  position: absolute;
  height: 25%;
  background: repeating-linear-gradient(172deg, #0000 0 13px, #00000024 13px 16px), linear-gradient(#77736b, #45433f);
  clip-path: polygon(0 0, 100% 0, 98% 42%, 90% 78%, 72% 92%, 48% 86%, 24% 98%, 0 94%);
}

.slot {
  position: absolute;
  display: grid;
  place-items: center;
  height: 25%;
  transition: left 0.35s, top 0.35s;
}

.floating {
  width: min(58 * var(--unit), 90%);
  padding: 0;
  border-radius: 12% / 9%;
  box-shadow: 0 2px 6px #06202f80;
  opacity: 1;
  cursor: pointer;
  transition: translate 0.12s, rotate 0.12s, box-shadow 0.12s;
  animation: fall 0.5s ease-out;
}

.floating:hover:enabled { translate: 0 -2px }

.floating[aria-pressed="true"]:enabled {
  translate: 0 -5px;
  rotate: -4deg;
  box-shadow: 0 0 0 4px var(--gold), 0 6px 12px #06202f;
}

.floating:focus-visible { outline: 3px solid white; outline-offset: 4px }

.spilled .floating { rotate: 9deg; box-shadow: 0 0 0 3px var(--alarm) }

@keyframes fall { from { translate: 0 -70px; opacity: 0 } }

.raindrop {
  display: grid;
  place-items: center;
  width: min(58 * var(--unit), 90%);
  aspect-ratio: 60 / 82;
  border: 2px dashed #cdeafa80;
  border-radius: 12% / 9%;
  color: #cdeafa;
}

.raindrop :global(svg) { width: 24px; height: 24px }
.certain { border-style: solid; background: #8fd0f233 }
.certain :global(svg) { fill: currentColor }
.spilled { pointer-events: none }
.spilled .raindrop { width: 28px; aspect-ratio: 1; border: 0; border-radius: 50%; background: #b5382a; color: white }
.spilled .raindrop :global(svg) { width: 18px; height: 18px }

footer {
  display: flex;
  grid-row: 3;
  align-items: center;
  justify-content: space-between;
  padding: 2px 4px 2px calc(12 * var(--unit));
  background: #17496b;
}

.level { margin: 0; font-size: 0.85rem; white-space: nowrap }
footer button { padding-inline: 6px }

@media (max-width: 899px) {
  .lake { grid-template-rows: calc(74 * var(--unit)) calc(180 * var(--unit)) auto }
  .slot, .rocks { height: 50% }
  .spilled .floating { translate: -6px 0 }
}
