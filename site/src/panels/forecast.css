.forecast { display: grid; gap: 0.5rem }
header { display: flex; justify-content: space-between; align-items: baseline; gap: 0.25rem; white-space: nowrap }
h2 { font-size: clamp(1rem, 1.5vw + var(--growth), 1.1rem) }
.tally, .next { color: var(--soft-ink); font-size: 0.875rem }

/* It may wrap, and the buttons below mustn't move when it does. */
.next { min-height: 2lh; line-height: 1.2 }
.next b { color: var(--ink) }

ol { display: grid; grid-template-columns: repeat(7, 1fr); gap: 4px; margin: 0; padding: 0; list-style: none }
li { position: relative; margin: 0; border-radius: 7px; background: #d3ecea; color: var(--ink); transition: opacity 0.3s }
li.spare { background: none }
li.spent { opacity: 0.25 }

/* High-contrast mode takes backgrounds and shadows away, but keeps borders and outlines. */
li.spare::after, .key::before { content: ""; border: 1px dashed }
li.spare::after { position: absolute; inset: 0; border-radius: inherit }
li[aria-current] { outline: 2px solid var(--ink); outline-offset: 1px; background: var(--ink); color: #fff; z-index: 1 }

.key { display: flex; justify-content: end; align-items: center; gap: 0.25rem; margin-block: -0.2rem; color: var(--soft-ink); font-size: 0.75rem; line-height: 1.2 }
.key::before { width: 0.65rem; height: 0.85rem; border-radius: 3px }

svg { display: block; width: 100% }
.water { fill: #1597ad }
.crest { fill: #fff; stroke: #1597ad; stroke-width: 1 }
.lean { fill: none; stroke: currentColor; stroke-width: 2.4; stroke-linecap: round; stroke-linejoin: round }
text { fill: currentColor; font: 800 19px var(--font-sans); text-anchor: middle }
