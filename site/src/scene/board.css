.board { position: relative; aspect-ratio: 9 / 11; user-select: none }

/* The scenery spills out of the grid, and is the background of the whole page. */
svg { display: block; width: 100%; overflow: visible; pointer-events: none }
