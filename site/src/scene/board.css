.board { position: relative; grid-area: board; aspect-ratio: 9 / 11; user-select: none }

/* The scenery spills out of the grid, and is the background of the whole page. */
svg { position: absolute; width: 100%; overflow: visible; pointer-events: none }
.moving { will-change: transform }
