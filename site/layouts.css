/* Every layout, and so every rule that depends on the window's size. A panel's own sheet has just
   the usual layout. It comes after this one, so a selector here that overrides it is more specific.

   The page has one of three layouts.
   - Usual: a panel on each side of the board, in a landscape window from 800 pixels wide.
   - One panel: in such a window, if larger text leaves no room for two.
   - Stacked: one column, in a window that's narrower, or portrait.

   These adjust it, and several may apply at once.
   - Short: under 720 pixels high, the controls are closer together.
   - Low: not stacked, and under 640 high, which is too low for the whole game.
   - Very low: up to 560 high, as on a phone held sideways, the next wave isn't put into words.
   - Narrow: neither stacked nor low, and under 1100 wide, the card for a win is wider than the board.
   - Small board: stacked or narrow, that card is smaller.
   - Narrow help: up to 640 wide, or 40 ems, the help has one column.
   - Phone with larger text: from 360 wide and under 22.5 ems, rows wrap.

   In a query, an em is the browser's font size. So a range from pixels to the same width in ems,
   such as 800px to 50em, is empty at the usual 16 pixels, and grows as the text does. */

/* Usual. The board is as tall as the window allows. */
.game {
  /* The open sea above the board, which a card may reach into. */
  --offing: 3.5dvh;

  /* How far down the board a card begins. A margin's percent is of the board's width. */
  --card-top: calc(7% * 11 / 9);

  display: grid;
  grid-template-areas: "about board helm";
  grid-template-columns: clamp(13rem, 23vw + 3 * var(--growth), 19.5rem) minmax(0, 70dvh) clamp(16.5rem, 24vw, 19.5rem);
  justify-content: center;
  align-items: start;
  gap: clamp(1rem, 2.2vw, 2.5rem);
  min-height: 100dvh;
  padding: var(--offing) 1rem 1rem;
  overflow: clip;
  color: var(--ink);
}

.panel {
  z-index: 1;
  display: grid;
  gap: 0.9rem;
  padding: 1.5rem 1.1rem 1.1rem;
  border-radius: 4px 4px 14px 14px;
  background: var(--bunting), var(--paper);
  box-shadow: 0 6px 24px #04202e59;
}

.about { grid-area: about }
.helm { grid-area: helm }
.masthead { display: grid; gap: 0.6rem }
.masthead nav { display: flex; flex-wrap: wrap; gap: 0.3rem }
.masthead button { padding-inline: 0.55rem }

/* One panel. The first one's pieces go above and below. */
@media (800px <= width < 50em) and (orientation: landscape) {
  .game {
    grid-template: "masthead masthead" "board helm" "notes notes" 1fr / minmax(0, 70dvh) 16.5rem;
    gap: var(--offing) 1rem;
    padding-top: 0;
  }

  .about { display: contents }
  .masthead, .notes { z-index: 1; padding: 0.5rem 1.1rem; background: var(--paper); box-shadow: 0 6px 24px #04202e59 }
  .masthead { grid-area: masthead; display: flex; justify-content: space-between; align-items: center; border-radius: 0 0 14px 14px }
  .masthead nav { flex: none }
  .notes { grid-area: notes; border-radius: 14px }
}

/* Short. */
@media (max-height: 719px) {
  .game .controls { gap: 0.35rem }
  .controls .guidance { font-size: 0.85rem; line-height: 1.25 }
}

/* Low. There may be no room for a card above the landed boats, so it lies over them. */
@media (width > 799px) and (orientation: landscape) and (height < 640px) {
  .bay .board { align-self: start }
  .bay .won { align-self: start; margin-block: var(--card-top) 0 }
}

/* Very low. */
@media (max-height: 560px) {
  .forecast .next { display: none }
  .controls .guidance { min-height: 0 }
  .controls .primary { min-height: 2.75rem }
}

/* Stacked. The panels come apart, and their pieces go above and below the board. */
@media (max-width: 799px), (orientation: portrait) {
  .game {
    --offing: 0.9rem;
    --card-top: calc(3% * 11 / 9);

    /* Its buttons or its heading, and the padding above. */
    --masthead-height: calc(max(var(--control-height), 2.25rem) + 0.4rem);

    /* A heading of 1.25, waves of 3.7 and 0.8 of gaps and padding, rounded up. */
    --tide-height: 5.8rem;

    /* Padding of 0.95, buttons of 2.75 and the lookout's 2, with 0.2 below each of those. */
    --buttons-height: 6.1rem;

    /* Enough for a hint and the longest preview, with a line to spare for a wider font. */
    --words-height: 6.5rem;

    /* The board gets what those leave of the screen, but its squares are never under 24 pixels. */
    --board-height: calc(
      100dvh - var(--masthead-height) - var(--tide-height) - var(--offing) - var(--buttons-height) - var(--words-height)
    );
    --board-width: min(100vw - 1.25rem, max(13.5rem, var(--board-height) * 9 / 11.6));

    grid-template: "masthead" "tide" "board" "orders" "notes" 1fr / 100%;
    gap: 0;
    padding: 0;
  }

  .panel { display: contents }
  .masthead, .tide, .orders, .notes { z-index: 1; padding: 0.4rem max(0.75rem, 50% - 17rem); background: var(--paper) }
  .tide { grid-area: tide; padding-top: 0.15rem }
  .orders { grid-area: orders; padding-top: 0.95rem; background: var(--bunting), var(--paper) }
  .notes { grid-area: notes; align-self: stretch; padding-bottom: 1.5rem }

  .masthead { grid-area: masthead; display: flex; justify-content: space-between; align-items: center; padding-bottom: 0 }
  .masthead nav { flex: none }
  .masthead h1 { font-size: 0.75rem }
  .masthead h2 { margin-top: 0; font-size: 1.2rem }
  .masthead p, .masthead .caption { display: none }

  .game .forecast { gap: 0.25rem }
  .forecast h2 { font-size: 0.95rem }
  .forecast ol { display: flex; gap: 2px }
  .forecast li { flex: 0 1 1.75rem }

  /* There's no line to spare, so the key goes between the heading and the tally. */
  .forecast header { grid-area: 1 / 1 }
  .forecast .key { grid-area: 1 / 1; justify-self: start; margin: 0 0 0 5.5rem }
  .forecast .next { display: none }

  /* The places' markers hang 0.6 of a square below the grid's 11 rows. */
  .game .bay { justify-self: center; width: var(--board-width); margin: var(--offing) 0 calc(var(--board-width) * 0.6 / 9) }

  /* A small phone's board is narrow, and a card that kept within it would run on over the buttons. */
  .bay .result { width: calc(100vw - 1.5rem) }

  /* The buttons share one row, which leaves more of the screen for the board. */
  .game .controls { grid-template-columns: 1fr 1.85fr; gap: 0.2rem 0.3rem }
  .controls .primary { min-height: 2.75rem; padding-inline: 0.3rem; font-size: 0.9rem; line-height: 1.1; white-space: normal }
  .controls .buttons { gap: 0.3rem }
  .controls .lookout { grid-column: 1 / -1; grid-template: "switch word back" auto / auto 1fr auto; column-gap: 0.6rem }
  .controls .lookout label { gap: 0.25rem; font-size: 0.8125rem }
  .controls .word { display: grid; align-items: center; font-size: 0.8125rem; font-weight: 400 }
  .controls .guidance { grid-column: 1 / -1; min-height: var(--words-height); font-size: clamp(0.8125rem, 3.6vw + var(--growth), 0.95rem); line-height: 1.25 }
  .controls .hint, .controls .notice { margin-bottom: 0.1rem; padding: 0.1rem 0.3rem }
}

/* Narrow. The card also takes the gaps between the board and the panels. A second row of buttons
   would push the board down, so in a wider font it's their words that wrap. */
@media (800px <= width < 1100px) and (orientation: landscape) and (min-height: 640px) {
  .bay .won { width: calc(100% + 1.5rem) }
  .won .buttons { flex-wrap: nowrap }
  .won button { flex: 0 1 auto; line-height: 1.1 }
}

/* Small board. */
@media (max-width: 799px), (orientation: portrait), (width < 1100px) and (min-height: 640px) {
  .bay .won {
    grid-template: "rating title" "rating text" "buttons buttons" / auto 1fr;
    gap: 0 0.5rem;
    padding: 1rem 0.75rem 0.5rem;
  }

  .won .rating { grid-area: rating; flex-direction: column; font-size: 1.75rem }
  .won h2 { grid-area: title; font-size: 1.1rem; line-height: 1.2 }
  .won p { grid-area: text; font-size: 0.85rem; line-height: 1.2 }
  .won .buttons { grid-area: buttons; margin-top: 0.45rem }
  .won button { padding-inline: 0.6rem; font-size: 0.9rem }
}

/* Narrow help. The two widths are the same at the usual font size. Larger text needs one column
   sooner, and the pixels keep it on a phone whose text is smaller. */
@media (max-width: 640px), (max-width: 40em) {
  .help ol { grid-template-columns: 1fr }
  .help li { grid-template-columns: auto 1fr; align-items: start }
  .help li > svg { width: 5rem }
}

/* Phone with larger text. */
@media (360px <= width < 22.5em) {
  .masthead { flex-wrap: wrap; gap: 0.2rem }

  /* The key gets its line back, and a long tide takes two. */
  .forecast header { flex-wrap: wrap; row-gap: 0 }
  .forecast ol { flex-wrap: wrap; row-gap: 4px }
  .forecast .key { grid-area: auto; justify-self: end; margin: 0 }

  /* There's no room for the buttons to share a row. */
  .game .controls { grid-template-columns: 100% }
  .controls .lookout { grid-template: "switch back" 2rem "word word" auto / 1fr auto }

  /* The map is narrower, and each beach's honors go below its name. */
  .coast header { flex-wrap: wrap }
  .coast .today { order: 1; width: 100% }
  .coast .chart { grid-template-columns: minmax(0, 1fr) max(64%, 11.5rem) }
  .coast li { height: 3.4rem }
  .coast .stop { flex-wrap: wrap; align-content: center; justify-content: end; row-gap: 0.1rem }
  .coast .stop-name { flex-basis: 80% }

  .help header { flex-wrap: nowrap }
  .help li { grid-template-columns: 1fr }
}
