/* A margin's percent is of the board's width, which is nine squares. */
.result {
  grid-area: 1 / 1;
  place-self: start center;
  z-index: 2;
  display: grid;
  gap: 0.6rem;
  width: 92%;
  max-width: 25rem;
  margin-top: var(--card-top);
  padding: 1.6rem 1rem 1.2rem;
  border-radius: 4px 4px 14px 14px;
  background: var(--bunting), var(--paper);
  box-shadow: 0 10px 36px #04202e80;
  text-align: center;
}

/* The sand begins at row 7 or later, so no landed boat reaches into the five rows out at sea. */
.won { align-self: end; margin-block: calc(2px - var(--offing)) calc(100% * 6 / 9 + 2px) }

h2 { font-size: 1.45rem }
.rating { display: flex; flex-wrap: wrap; justify-content: center; align-items: center; gap: 0.2rem 0.5rem; font-size: 2.6rem; line-height: 1 }
.unaided { display: flex; align-items: center; font: 700 max(0.4em, 0.85rem) / 1 var(--font-heading) }
.unaided :global(.pennant) { font-size: 1.5em }
.buttons { display: flex; flex-wrap: wrap; justify-content: center; gap: 0.5rem; margin-top: 0.3rem }
button { min-height: 2.6rem; white-space: normal }

@media (prefers-reduced-motion: no-preference) {
  .result { animation: float-in 0.35s ease-out }
  .rating { animation: swell 0.5s cubic-bezier(0.3, 1.8, 0.6, 1) backwards }
}

@keyframes float-in { from { opacity: 0; translate: 0 -1.5rem } }
@keyframes swell { from { scale: 0.3; opacity: 0 } }
