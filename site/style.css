@import "stet/look";

@palette { color: #c8321f; gray: warm }

:root {
  --font-heading: Rockwell, "Roboto Slab", Georgia, "DejaVu Serif", serif;
  --radius: 10px;
  --ink: #10303f;
  --soft-ink: #52636a;
  --paper: #fffaf0;
  --rope: #ffb52e;
  --good: #15803d;
  --bad: #b93a16;

  /* A size that follows the window's width adds this, so that it follows the setting too. */
  --growth: calc(1rem - 16px);

  /* The row of triangles that runs along a pirogue's side. */
  --bunting:
    conic-gradient(from -45deg at 50% 100%, #ffc21a 90deg, #0000 0) 0 0 / 20px 10px repeat-x,
    repeating-linear-gradient(90deg, #d92f27 0 20px, #15803d 0 40px) 10px 0 / 40px 10px repeat-x;
}

body { background: #f5dfab }
h1, h2, h3 { margin: 0; font-family: var(--font-heading) }
p { margin: 0 }

/* On a wide screen the board is as tall as the window allows, with a panel on each side. */
.game {
  /* The open sea above the board, which a card may reach into. */
  --offing: 3.5dvh;

  display: grid;
  grid-template-areas: "about board helm";
  grid-template-columns: clamp(13rem, 23vw + 3 * var(--growth), 19.5rem) minmax(0, 70dvh) clamp(16.5rem, 24vw, 19.5rem);
  justify-content: center;
  align-items: start;
  gap: clamp(1rem, 2.2vw, 2.5rem);
  min-height: 100dvh;
  padding: var(--offing) 1rem 1rem;
  overflow: clip;
  color: var(--ink);
}

.panel {
  z-index: 1;
  display: grid;
  gap: 0.9rem;
  padding: 1.5rem 1.1rem 1.1rem;
  border-radius: 4px 4px 14px 14px;
  background: var(--bunting), var(--paper);
  box-shadow: 0 6px 24px #04202e59;
}

.about { grid-area: about }
.helm { grid-area: helm }
.masthead { display: grid; gap: 0.6rem }
.masthead nav { display: flex; flex-wrap: wrap; gap: 0.3rem }
.masthead button { padding-inline: 0.55rem }

/* Larger text may leave no room for two panels, so the first one's pieces go above and below. Like
   each range that's from pixels to ems, this one is empty at the usual font size. */
@media (800px <= width < 50em) and (orientation: landscape) {
  .game {
    grid-template: "masthead masthead" "board helm" "notes notes" 1fr / minmax(0, 70dvh) 16.5rem;
    gap: var(--offing) 1rem;
    padding-top: 0;
  }

  .about { display: contents }
  .masthead, .notes { z-index: 1; padding: 0.5rem 1.1rem; background: var(--paper); box-shadow: 0 6px 24px #04202e59 }
  .masthead { grid-area: masthead; display: flex; justify-content: space-between; align-items: center; border-radius: 0 0 14px 14px }
  .masthead nav { flex: none }
  .notes { grid-area: notes; border-radius: 14px }
}

/* On a tall screen the panels come apart, and their pieces go above and below the board. */
@media (max-width: 799px), (orientation: portrait) {
  .game {
    --offing: 0.9rem;

    /* Enough for a hint and the longest preview, with a line to spare for a wider font. */
    --words-height: 6.5rem;

    /* The board gets what the masthead, the tide, the buttons, the lookout and the words leave of the
       screen, but its squares are never under 24 pixels. */
    --board-height: calc(100dvh - max(var(--control-height), 2.25rem) - 13.2rem - var(--words-height));
    --board-width: min(100vw - 1.25rem, max(13.5rem, var(--board-height) * 9 / 11.6));

    grid-template: "masthead" "tide" "board" "orders" "notes" 1fr / 100%;
    gap: 0;
    padding: 0;
  }

  .panel { display: contents }
  .masthead, .tide, .orders, .notes { z-index: 1; padding: 0.4rem max(0.75rem, 50% - 17rem); background: var(--paper) }
  .masthead { grid-area: masthead; display: flex; justify-content: space-between; align-items: center; padding-bottom: 0 }
  .masthead nav { flex: none }
  .masthead .caption { display: none }
  .tide { grid-area: tide; padding-top: 0.15rem }
  .orders { grid-area: orders; padding-top: 0.95rem; background: var(--bunting), var(--paper) }
  .notes { grid-area: notes; align-self: stretch; padding-bottom: 1.5rem }

  /* The places' markers hang 0.6 of a square below the grid's 11 rows. */
  .game .bay { justify-self: center; width: var(--board-width); margin: var(--offing) 0 calc(var(--board-width) * 0.6 / 9) }
}

/* A phone with larger text. */
@media (360px <= width < 22.5em) {
  .masthead { flex-wrap: wrap; gap: 0.2rem }
}

dialog { border: 0; border-radius: 4px 4px 14px 14px; background: var(--bunting), var(--paper); color: var(--ink) }
:root:has(:modal) { overflow: hidden }
