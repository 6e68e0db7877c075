.controls { display: grid; gap: 0.5rem }

/* The words come last and their room is kept, so that nothing moves as they change. */
[role="status"] { min-height: 6lh; font-size: 0.95rem; line-height: 1.35 }

.hint { display: block; margin-bottom: 0.25rem; padding: 0.2rem 0.5rem; border-radius: 6px; background: #ffe9a8; color: var(--ink) }

.primary { min-height: 3rem; font-size: 1.05rem; font-weight: 700 }
.buttons { display: flex; gap: 0.4rem }
.buttons button { flex: 1; flex-direction: column; gap: 0; padding: 0.2rem; font-size: 0.8125rem }

@media (max-height: 560px) {
  [role="status"] { min-height: 0; font-size: 0.9rem }
  .primary { min-height: 2.75rem }
}

/* The buttons share one row, which leaves more of the screen for the board. */
@media (max-width: 799px), (orientation: portrait) {
  .controls { grid-template-columns: 1fr 1.85fr; gap: 0.3rem }
  [role="status"] { grid-column: 1 / -1; min-height: var(--words-height); font-size: clamp(0.8125rem, 3.6vw, 0.95rem); line-height: 1.25 }
  .hint { margin-bottom: 0.1rem; padding: 0.1rem 0.3rem }
  .primary { min-height: 2.75rem; padding-inline: 0.3rem; font-size: 0.9rem; line-height: 1.1; white-space: normal }
  .buttons { gap: 0.3rem }
}
