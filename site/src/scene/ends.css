.ends { position: absolute; inset: 0; transition: opacity 0.2s }
.ends.idle { opacity: 0; pointer-events: none; transition: none }

.handle {
  position: absolute;
  width: calc(100% / 9);
  height: calc(100% / 11);
  min-height: 0;
  margin: 0;
  padding: 0;
  border-radius: 50%;
  background: none;
  opacity: 1;
  cursor: pointer;
  touch-action: manipulation;
}

.handle:focus-visible { outline: 3px solid #fff; outline-offset: -3px; box-shadow: 0 0 0 2px var(--ink) }

.ring {
  position: absolute;
  inset: 33%;
  border: 2.5px solid #fff;
  border-radius: 50%;
  box-shadow: 0 0 0 1.5px var(--ink), 0 0 8px 2px #fff8;
  transition: scale 0.15s, background-color 0.15s;
}

.handle[aria-pressed="true"] .ring { scale: 1.25; background-color: var(--rope) }

.tag {
  position: absolute;
  bottom: 84%;
  left: 50%;
  translate: -50%;
  z-index: 1;
  padding: 0 0.5em;
  border-radius: 1em;
  background: var(--ink);
  color: #fff;
  font-size: 0.75rem;
  font-weight: 700;
  line-height: 1.5;
  opacity: 0;
  pointer-events: none;
}

.handle:is(:focus-visible, [aria-pressed="true"]) .tag { opacity: 1 }

@media (hover: hover) {
  .handle:hover .ring { scale: 1.25 }
  .handle:hover .tag { opacity: 1 }
}

/* Until the first move, the rings beckon. */
@media (prefers-reduced-motion: no-preference) {
  .untouched .ring { animation: beckon 1.6s ease-out infinite }
}

@keyframes beckon {
  from { outline: 2px solid #ffff; outline-offset: 0 }
  to { outline: 2px solid #fff0; outline-offset: 12px }
}
