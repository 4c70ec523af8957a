.ground { fill: var(--grass); transition: fill 1.5s }
.hill { fill: #ffffff14; stroke: #3c5a2a1c }
.beach { fill: #eadcae; stroke: #eadcae; stroke-width: 30 }
.sea { fill: #2f7fae; stroke: #d6f0f7; stroke-width: 3 }
.waves { fill: none; stroke: #bfe4f3; stroke-width: 2; stroke-linecap: round }
.boat { animation: bob 2.4s ease-in-out infinite alternate }

@keyframes bob { from { rotate: -5deg } to { rotate: 5deg } }

.shadow { fill: #1d331a26 }
.trunk { stroke: #6b4a2f; stroke-width: 2.5 }
.pine { fill: var(--pine); transition: fill 1.5s }
.broadleaf { fill: var(--leaf); transition: fill 1.5s }
.rushes { fill: none; stroke: var(--pine); stroke-width: 1.6; stroke-linecap: round }
.cattail { stroke: #6b4a2f; stroke-width: 3.5 }
