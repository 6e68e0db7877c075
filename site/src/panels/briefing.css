hgroup { display: grid; gap: 0; min-width: 0 }
hgroup > * { margin: 0 }
h1 { color: var(--primary-text); font-size: 1rem; letter-spacing: 0 }
h2 { margin-top: 0.3rem; font-size: clamp(1.3rem, 2.2vw + var(--growth) / 4, 1.9rem); line-height: 1.15 }
hgroup p { color: var(--soft-ink); font-size: 0.875rem }

.briefing { display: grid; gap: 0.6rem; line-height: 1.4 }
.goal { font-weight: 700 }
.tip { font-size: 0.95rem }

ul { display: grid; gap: 0.3rem; margin: 0; padding: 0; list-style: none }
li { position: relative; display: flex; align-items: center; gap: 0.5rem; margin: 0 }
.disc { display: grid; place-items: center; width: 1.5rem; height: 1.5rem; border-radius: 50%; font-size: 0.85rem; font-weight: 800 }
.boat-name { flex: 1; font-family: var(--font-heading); font-weight: 700 }
.condition { padding: 0.05rem 0.55rem; border-radius: 1em; background: #d3ecea; font-size: 0.8rem; font-weight: 600 }
.condition[data-condition="Home"] { background: var(--good); color: #fff }
.condition[data-condition="Stranded"] { background: var(--bad); color: #fff }
