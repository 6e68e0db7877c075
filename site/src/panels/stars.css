.stars { display: inline-flex; color: #b9ad94 }
.stars span { display: flex }
.stars :global(svg) { width: 1em; height: 1em }
.earned { color: #b97a00 }
.earned :global(svg) { fill: #ffc21a }
