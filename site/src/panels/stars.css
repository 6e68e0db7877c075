.stars { display: inline-flex; color: #b9ad94 }
.stars span { display: flex }
.stars :global(svg) { width: 1em; height: 1em }
.earned { color: #b97a00 }
.earned :global(svg) { fill: #ffc21a }

.pennant { display: inline-flex; color: #8f1d14 }
.pennant :global(svg) { width: 1em; height: 1em; fill: #e8392f }
