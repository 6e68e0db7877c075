.ends { position: absolute; inset: 0; transition: opacity 0.2s }
.ends.idle { opacity: 0; pointer-events: none; transition: none }

.handle {
  position: absolute;
  width: calc(100% / 9);
  height: calc(100% / 11);
  min-height: 0;
  margin: 0;
  padding: 0;
  border-radius: 50%;
  background: none;
  opacity: 1;
  cursor: pointer;
  touch-action: manipulation;
}

.handle:focus-visible { outline: 3px solid #fff; outline-offset: -3px; box-shadow: 0 0 0 2px var(--ink) }

.ring {
  position: absolute;
  inset: 31%;
  border: 3px solid #fff;
  border-radius: 50%;
  box-shadow: 0 0 0 1.5px var(--ink), inset 0 0 0 1.5px var(--ink);
  transition: scale 0.15s, background-color 0.15s;
}

.handle[aria-pressed="true"] .ring { scale: 1.25; background-color: var(--rope) }

.tag {
  position: absolute;
  bottom: 84%;
  left: 50%;
  translate: -50%;
  z-index: 1;
  padding: 0 0.5em;
  border-radius: 1em;
  background: var(--ink);
  color: #fff;
  font-size: 0.75rem;
  font-weight: 700;
  line-height: 1.5;
  opacity: 0;
  pointer-events: none;
}

.handle:is(:focus-visible, [aria-pressed="true"]) .tag { opacity: 1 }

@media (hover: hover) {
  .handle:hover .ring { scale: 1.25 }
  .handle:hover .tag { opacity: 1 }
}
