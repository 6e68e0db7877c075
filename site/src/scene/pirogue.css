.shade { fill: none; stroke: #06283a; stroke-opacity: 0.16; stroke-width: 13; stroke-linejoin: round }
.motor { fill: #232a31; stroke: #8b98a3; stroke-width: 2 }
.planking { stroke: #2a1c14; stroke-width: 2.5; stroke-linejoin: round }
.band { fill: none; stroke: #fffaf0; stroke-width: 6 }
.band-pattern { fill: none; stroke-width: 6; stroke-dasharray: 10 6 3 6 }
.hold { stroke: #2a1c14; stroke-width: 1.5 }
.hold-shade { fill: #2a1c14; fill-opacity: 0.38 }
.thwart { fill: #e0b377; stroke: #5b3a1e; stroke-width: 1 }
.foredeck { fill: #fffaf0; stroke: #2a1c14; stroke-width: 1.5; stroke-linejoin: round }
.chevron { fill: none; stroke-width: 5; stroke-linecap: round; stroke-linejoin: round }
.net { fill: #4cc3b0; stroke: #17695f; stroke-width: 2 }
.floats { fill: none; stroke: #ff8a3d; stroke-width: 5; stroke-dasharray: 0 10; stroke-linecap: round }
.fish { fill: #dcebf2; stroke: #5d7a8a; stroke-width: 1 }
.badge-disc { stroke: #fffaf0; stroke-width: 3.5 }
.badge-number { font: 800 27px var(--font-sans); text-anchor: middle }

@media (prefers-reduced-motion: no-preference) {
  .bobbing { animation: bob 1.7s ease-in-out infinite alternate }
}

@keyframes bob { from { translate: 0 -2px; rotate: 0.4deg } to { translate: 0 2px; rotate: -0.4deg } }
