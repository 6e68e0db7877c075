.ripple { fill: none; stroke: #fff; stroke-opacity: 0.13; stroke-width: 3; stroke-linecap: round }
.grain { stroke: #b98d4c; stroke-opacity: 0.45; stroke-width: 4; stroke-linecap: round }

.shallows, .lace, .foam { fill: none; stroke: #fff; stroke-linejoin: round }
.shallows { stroke: #b4f0dc; stroke-opacity: 0.35; stroke-width: 110 }
.lace { stroke-opacity: 0.9; stroke-width: 40; stroke-linecap: round; stroke-dasharray: 0 31 6 40 0 27 }
.foam { stroke-width: 26 }
.sand { fill: #f5dfab; stroke: #e3c58a; stroke-width: 4 }

.sea-grid { stroke: #fff; stroke-opacity: 0.24; stroke-width: 2 }
.sand-grid { stroke: #6b4423; stroke-opacity: 0.13; stroke-width: 2 }
.floats { fill: none; stroke: #ffb45e; stroke-width: 10; stroke-linecap: round; stroke-dasharray: 3 47.3 }

.lane { stroke-width: 7; stroke-opacity: 0.7; stroke-linecap: round; stroke-dasharray: 0 25 }
.strip { fill-opacity: 0.2; stroke-width: 4; stroke-dasharray: 14 8 }
.arrow { fill: none; stroke-width: 7; stroke-linecap: round; stroke-linejoin: round }
.place-name { font: 700 31px var(--font-heading); letter-spacing: 1px; text-anchor: end; fill: #4a3316 }
.filled .strip { fill-opacity: 0.45; stroke-dasharray: none }
.filled .lane, .filled .place-name { display: none }
.tick { fill: none; stroke-width: 7; stroke-linecap: round; stroke-linejoin: round }
.marker { stroke: #fffaf0; stroke-width: 3.5; stroke-linejoin: round }
.place-number { font: 800 31px var(--font-sans); text-anchor: middle }

.neighbor { opacity: 0.82 }
.tarpaulin { stroke: #6d5a41; stroke-width: 1.5 }
.lashing { stroke: #7c6647; stroke-width: 2 }

.wash { fill: #fff; fill-opacity: 0.45; stroke: #fff; stroke-width: 9; stroke-linecap: round; stroke-dasharray: 2 14 9 11 }
.basalt { fill: #3d3f47; stroke: #22242a; stroke-width: 3; stroke-linejoin: round }
.facet { fill: #62656f }
.crack { stroke: #22242a; stroke-width: 2.5 }
