/* A card shares the board's cell, so one that needs more room pushes the board down. */
.bay { grid-area: board; display: grid; grid-template-columns: 100%; user-select: none }
.board { position: relative; grid-area: 1 / 1; align-self: end; aspect-ratio: 9 / 11 }

/* The scenery spills out of the grid, and is the background of the whole page. */
svg { position: absolute; width: 100%; overflow: visible; pointer-events: none }
.moving { will-change: transform }
