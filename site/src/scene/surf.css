.lip, .streak { fill: none; stroke: #fff; stroke-linecap: round; stroke-linejoin: round }
.streak { stroke-width: 8; stroke-dasharray: 120 26 8 26 60 40 }
