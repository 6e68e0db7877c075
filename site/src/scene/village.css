.frond { fill: #2c7a45; stroke: #1d5a32; stroke-width: 1.5 }
.frond.young { fill: #55a351 }
.rib { fill: none; stroke: #b6d977; stroke-width: 1.5 }
.nuts { fill: #6b4423 }
.shadow { fill: #6b4423; fill-opacity: 0.18 }
.canvas { fill: #fffaf0 }
.stripes { fill: none; stroke: #e9a23b; stroke-width: 42; stroke-dasharray: 11 }
.stripes.red { stroke: #d9674f }
.slats { fill: #a87a48; stroke: #6b4423; stroke-width: 2.5 }
.dried-fish { fill: #f1e3c2 }
