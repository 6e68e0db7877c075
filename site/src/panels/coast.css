.coast { width: min(30rem, 100vw - 1rem); max-width: none; max-height: calc(100dvh - 1rem); padding: 0 }
header { display: flex; align-items: center; gap: 0.4rem; margin: 0; padding: 1.3rem 0.75rem 0.7rem 1.1rem }
header div { flex: 1 }
.total, .total-pennants { color: var(--soft-ink); font-size: 0.875rem; line-height: 1.25; white-space: nowrap }

.today { display: grid; grid-template-columns: auto auto; gap: 0.1rem 0.4rem; padding-block: 0.3rem; line-height: 1.2 }
.today > :global(svg) { grid-row: span 2 }
.honors { display: flex; gap: 0.2rem }

.chart { display: grid; grid-template-columns: minmax(0, 1fr) max(64%, 15rem); margin: 0; background: #f5dfab }
svg { width: 100%; height: 0; min-height: 100%; background: linear-gradient(90deg, #0a4a6b, #11869c 70%) 0 0 / 95% no-repeat }
.shallows { fill: none; stroke: #45c2b8; stroke-width: 20; stroke-linejoin: round }
.land { fill: #f5dfab }
.ocean { fill: #d3ecea; font: italic 15px var(--font-heading); letter-spacing: 3px; text-anchor: middle }

.leader, .pin { fill: none; stroke-linecap: round; vector-effect: non-scaling-stroke }
.leader { stroke: #8a6a3a; stroke-width: 1.5; stroke-dasharray: 1 5 }
.pin { stroke: var(--ink); stroke-width: 11 }
.landed .pin { stroke: #ffb000 }
.here .pin { stroke: #d92f27; stroke-width: 16 }
.here .leader { stroke: #d92f27; stroke-width: 2; stroke-dasharray: none }

/* The journey goes north, so the first beach is at the bottom. */
ol { display: flex; flex-direction: column-reverse; margin: 0; padding: 0 0.6rem 0 0; list-style: none }
li { height: clamp(2.4rem, (100dvh - 8rem) / 12, 3.1rem); margin: 0; padding: 3px 0 }

.stop {
  display: flex;
  align-items: center;
  gap: 0.4rem;
  width: 100%;
  height: 100%;
  min-height: 0;
  padding: 0 0.6rem;
  border-radius: 8px;
  background: var(--paper);
  color: var(--ink);
  text-align: start;
}

.stop:hover { background: #fff; box-shadow: 0 1px 6px #6b442355 }
.stop[aria-current] { background: var(--ink); color: #fff }
.stop[aria-current] :global(.pennant) { color: #fff }
.ordinal { width: 1.2em; font-size: 0.85rem; opacity: 0.75 }
.stop-name { flex: 1; font: 700 clamp(0.8rem, 3.4vw + var(--growth), 1rem) var(--font-heading); white-space: nowrap }
