.controls { display: grid; gap: 0.5rem }

/* The room for the words is kept, so that the buttons don't jump as they change. */
[role="status"] { min-height: 6lh; font-size: 0.95rem; line-height: 1.35 }

.hint { display: block; margin-bottom: 0.25rem; padding: 0.2rem 0.5rem; border-radius: 6px; background: #ffe9a8; color: var(--ink) }

.primary { min-height: 3rem; font-size: 1.05rem; font-weight: 700 }
.buttons { display: flex; gap: 0.4rem }
.buttons button { flex: auto; gap: 0.3rem; padding-inline: 0.3rem }

@media (max-width: 799px), (orientation: portrait), (max-height: 560px) {
  [role="status"] { order: 1; min-height: 0; color: var(--soft-ink); font-size: 0.9rem }
  .primary { min-height: 2.75rem }
}
