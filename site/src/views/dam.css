.dam {
  --strip-height: calc(44 * var(--unit));
  --course: calc(7 * var(--unit));
  --crest: calc(var(--courses, 0) * var(--course));
  --foam: radial-gradient(26px 2px, #ffffffb0 70%, transparent);
  position: relative;
  z-index: 1;
  display: grid;
  grid-template-rows: repeat(3, 1fr);
  padding-left: var(--crest);
  background:
    repeating-linear-gradient(transparent 0 31px, #0000001a 31px 32px),
    linear-gradient(90deg, #a59f91, #d3cdbd 14%, #c6bfae 88%, #8f897b);
  box-shadow: 4px 0 10px #0005;
}

/* Each raising lays a course of red stone along the lake's side. */
.dam:has(.courses-1) { --courses: 1 }
.dam:has(.courses-2) { --courses: 2 }

.crest {
  position: absolute;
  inset: 0;
  width: var(--crest);
  height: 100%;
  background:
    repeating-linear-gradient(#0000 0 22px, #5c2f20 22px 24px),
    linear-gradient(90deg, #cf8560, #a85a3c 80%, #5c2f20 0) 0 0 / var(--course);
}

/* A sheet of water pours over the whole dam. */
.overtopped::after {
  content: "";
  position: absolute;
  inset: 0 -14px 0 0;
  background:
    var(--foam) 0 0 / 90px 34px,
    var(--foam) 45px 17px / 90px 34px,
    linear-gradient(90deg, #4aa8d8e0, #2f86bbb0 85%, #d6f0f7);
  animation: surge 0.9s ease-out, spill 0.6s linear 15;
}

@keyframes surge { from { clip-path: inset(0 100% 0 0) } to { clip-path: inset(0) } }
@keyframes spill { to { background-position: 90px 0, 135px 17px, 0 0 } }

.spillway { position: relative; display: grid; min-width: 0; padding: calc(16 * var(--unit)) calc(9 * var(--unit)) }

.gate {
  display: grid;
  grid-template: auto auto 1fr / minmax(0, 1fr);
  gap: 0;
  justify-items: center;
  padding: calc(7 * var(--unit));
  border-radius: 22px 22px 8px 8px;
  background: #e9e3d3;
  box-shadow: 0 0 0 2px #7d7768;
  color: var(--ink);
  text-align: center;
  cursor: pointer;
  opacity: 1;
  transition: box-shadow 0.15s, background 0.15s;
}

.gate:hover:enabled { background: var(--paper) }
.gate:focus-visible { outline: 3px solid var(--ink); outline-offset: 3px }

strong { font: 700 max(16px, 21 * var(--unit)) / 1.15 var(--font-heading) }
small { font-size: max(11px, 12.5 * var(--unit)); color: #4c5559; white-space: nowrap }

.sluice {
  display: grid;
  place-items: center;
  width: 100%;
  height: calc(100% - 4px);
  margin-top: 4px;
  padding: 0 3px;
  border-radius: 5px;
  background: repeating-linear-gradient(90deg, #4b5a61 0 12px, #38454b 12px 15px);
  font-size: 0.85rem;
  font-weight: 700;
}

.loaded .sluice { background: var(--water) }
.fits .gate { background: var(--paper); box-shadow: 0 0 0 4px var(--gold), 0 0 18px 4px var(--gold) }
.fits .sluice { background: var(--gold) }

.take-back {
  position: absolute;
  top: calc(6 * var(--unit));
  right: 3px;
  display: grid;
  place-items: center;
  width: 28px;
  height: 28px;
  padding: 0;
  border-radius: 50%;
  background: var(--ink);
  color: var(--paper);
  cursor: pointer;
}

@media (max-width: 899px) {
  .dam { --strip-height: calc(38 * var(--unit)); grid-template: calc(116 * var(--unit)) / repeat(3, 1fr); padding: var(--crest) 0 0; background-image: linear-gradient(#a59f91, #d3cdbd 14%, #c6bfae 88%, #8f897b); box-shadow: 0 4px 10px #0005 }
  .crest { width: 100%; height: var(--crest); background: repeating-linear-gradient(90deg, #0000 0 22px, #5c2f20 22px 24px), linear-gradient(#cf8560, #a85a3c 80%, #5c2f20 0) 0 0 / 100% var(--course) }
  .overtopped::after { right: 0 }
  .spillway { padding: 6px 5px 5px }
  .gate { padding: 4px }
  .take-back { top: 2px; right: 0 }
}
