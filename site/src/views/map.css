.valley { position: relative }
.map { --grass: #9cbf7d; --pine: #3d6f4b; --leaf: #5e9a52; --stream: 20px; display: block; width: 100%; height: auto }
.drowned { --stream: 54px }
.season-dry { --grass: #dcc588; --pine: #6f7a42; --leaf: #b39a45; --stream: 12px }
.season-runoff { --grass: #c4c483; --pine: #56754a; --leaf: #c4823c; --stream: 16px }

.banks { fill: #e4d9ab; stroke: #e4d9ab; stroke-width: 30 }
.channels { fill: var(--water); stroke: var(--water); stroke-width: var(--stream); transition: stroke-width 1.5s }
.banks path, .channels path { fill: none }

.current {
  fill: none;
  stroke: #d6f0f799;
  stroke-width: 2.5;
  stroke-linecap: round;
  stroke-dasharray: 9 39;
  animation: flow 6s ease-out;
}

.planned { stroke: #ffd97d; stroke-width: 5; stroke-dasharray: 1 11 }

/* The current runs for a while after each change, so that an idle page isn't repainted forever. */
@keyframes flow { to { stroke-dashoffset: -240 } }

.traveler { opacity: 0; transition: translate 0.7s ease-in-out, opacity 0.7s }
.traveler[data-reach] { opacity: 1; filter: drop-shadow(0 2px 2px #0a2c4280) }

.foresight {
  position: absolute;
  top: 8px;
  right: 8px;
  display: flex;
  gap: 8px;
  align-items: center;
  width: auto;
  padding: 4px 14px;
  border-radius: 99px;
  background: var(--night);
  font-weight: 700;
}

@media (max-width: 899px) {
  .foresight { inset: 8px auto auto 8px }
}
