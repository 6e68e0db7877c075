.controls { display: grid; gap: 0.5rem }

/* The words come last and their room is kept, so that nothing moves as they change. */
.guidance { min-height: 6lh; font-size: 0.95rem; line-height: 1.35 }

.hint, .notice { display: block; margin-bottom: 0.25rem; padding: 0.2rem 0.5rem; border-radius: 6px; background: #ffe9a8; color: var(--ink) }
.notice { background: #ffd9cc; outline: none }

.primary { min-height: 3rem; font-size: 1.05rem; font-weight: 700 }
.buttons { display: flex; gap: 0.4rem }
.buttons button { flex: 1; flex-direction: column; gap: 0; padding: 0.2rem; font-size: 0.8125rem }

/* Room is kept for two lines of the lookout's word, and for Go back. */
.lookout { display: grid; grid-template: "switch back" 2rem "word word" auto / 1fr auto; align-items: center; gap: 0.1rem 0.4rem; outline: none }
.lookout label { grid-area: switch; display: flex; align-items: center; justify-self: start; gap: 0.4rem; min-height: 2rem; margin: 0; font-size: 0.875rem }
.lookout input { margin: 0 }
.lookout button { grid-area: back; height: 2rem; min-height: 0; padding: 0 0.5rem; font-size: 0.8125rem }
.word { grid-area: word; min-height: 2lh; color: #0a4a6b; font-size: 0.875rem; font-weight: 700; line-height: 1.2 }
