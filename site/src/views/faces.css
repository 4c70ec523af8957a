text { font-family: var(--font-heading); font-weight: 700; font-variant-numeric: lining-nums }

.face { display: block; width: 100%; height: auto }

.strip { display: block; width: auto; max-width: 100%; height: var(--strip-height, 40px) }
