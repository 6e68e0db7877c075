.help { width: min(44rem, 100vw - 1rem); max-width: none; max-height: calc(100dvh - 1rem); padding: 1.4rem 1.3rem 1.2rem }
header { display: flex; justify-content: space-between; align-items: center; margin: 0 0 0.4rem }
h2 { font-size: 1.4rem }
h3 { margin-bottom: 0.25rem; font-size: 1rem }
.topic { margin-top: 0.9rem }
p { line-height: 1.45 }

ol { display: grid; grid-template-columns: repeat(3, 1fr); gap: 1.1rem; margin: 1rem 0; padding: 0; list-style: none }
li { display: grid; align-content: start; gap: 0.6rem; margin: 0 }
details { margin-top: 0.75rem }

svg { width: 7.5rem; border-radius: 8px }
.sea { fill: #11869c }
.sand { fill: #f5dfab }
.pivot { fill: var(--rope); stroke: #4a2c12; stroke-width: 4 }
.arrow { fill: none; stroke: #fff; stroke-width: 11; stroke-linecap: round; stroke-linejoin: round }
.arrow.back { stroke: #a5ece0 }
