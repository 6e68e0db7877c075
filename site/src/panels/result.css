/* A margin's percent is of the board's width, which is nine squares. */
.result {
  grid-area: 1 / 1;
  place-self: start center;
  z-index: 2;
  display: grid;
  gap: 0.6rem;
  width: 92%;
  max-width: 25rem;
  margin-top: calc(7% * 11 / 9);
  padding: 1.6rem 1rem 1.2rem;
  border-radius: 4px 4px 14px 14px;
  background: var(--bunting), var(--paper);
  box-shadow: 0 10px 36px #04202e80;
  text-align: center;
}

h2 { font-size: 1.45rem }
.rating { display: flex; flex-wrap: wrap; justify-content: center; align-items: center; gap: 0.2rem 0.5rem; font-size: 2.6rem; line-height: 1 }
.unaided { display: flex; align-items: center; font: 700 max(0.4em, 0.85rem) / 1 var(--font-heading) }
.unaided :global(.pennant) { font-size: 1.5em }
.buttons { display: flex; flex-wrap: wrap; justify-content: center; gap: 0.5rem; margin-top: 0.3rem }
button { min-height: 2.6rem; white-space: normal }

/* A small phone's board is narrow, and a card that kept within it would run on over the buttons. */
@media (max-width: 799px), (orientation: portrait) {
  .result { width: calc(100vw - 1.5rem); margin-top: calc(3% * 11 / 9) }
}

/* The sand begins at row 7 or later, so no landed boat reaches into the five rows out at sea. A
   window that's too low for the whole game may have no room for the card above those boats. */
@media (max-width: 799px), (orientation: portrait), (min-height: 640px) {
  .won { align-self: end; margin-block: calc(2px - var(--offing)) calc(100% * 6 / 9 + 2px) }
}

/* In a narrow window, the card also takes the gaps between the board and the panels. A second
   row of buttons would push the board down, so in a wider font it's their words that wrap. */
@media (800px <= width < 1100px) and (orientation: landscape) and (min-height: 640px) {
  .won { width: calc(100% + 1.5rem) }
  .won .buttons { flex-wrap: nowrap }
  .won button { flex: 0 1 auto; line-height: 1.1 }
}

/* A smaller card, for where the board is small. */
@media (max-width: 799px), (orientation: portrait), (width < 1100px) and (min-height: 640px) {
  .won {
    grid-template: "rating title" "rating text" "buttons buttons" / auto 1fr;
    gap: 0 0.5rem;
    padding: 1rem 0.75rem 0.5rem;
  }

  .won .rating { grid-area: rating; flex-direction: column; font-size: 1.75rem }
  .won h2 { grid-area: title; font-size: 1.1rem; line-height: 1.2 }
  .won p { grid-area: text; font-size: 0.85rem; line-height: 1.2 }
  .won .buttons { grid-area: buttons; margin-top: 0.45rem }
  .won button { padding-inline: 0.6rem; font-size: 0.9rem }
}

@media (prefers-reduced-motion: no-preference) {
  .result { animation: float-in 0.35s ease-out }
  .rating { animation: swell 0.5s cubic-bezier(0.3, 1.8, 0.6, 1) backwards }
}

@keyframes float-in { from { opacity: 0; translate: 0 -1.5rem } }
@keyframes swell { from { scale: 0.3; opacity: 0 } }
