.sweep rect { fill: #fff; fill-opacity: 0.2; stroke: #fff; stroke-opacity: 0.7; stroke-width: 3 }
.sweep.blocked rect { fill: #ff4d36; fill-opacity: 0.55; stroke: #ff8a70; stroke-opacity: 1 }
.arc { fill: none; stroke: #fff; stroke-width: 8; stroke-linecap: round; stroke-linejoin: round; filter: drop-shadow(0 0 2px #10303f) }

.halo { fill: none; stroke: #10303f; stroke-opacity: 0.55; stroke-width: 8; stroke-linejoin: round }
.shape { fill-opacity: 0.45; stroke: #fff; stroke-width: 4; stroke-dasharray: 13 8; stroke-linejoin: round }

.verdict circle { fill: var(--bad); stroke: #fff; stroke-width: 3 }
.verdict.home circle { fill: var(--good) }
.verdict path { fill: none; stroke: #fff; stroke-width: 6; stroke-linecap: round; stroke-linejoin: round }
