.rope, .rope-edge { fill: none; stroke-linecap: round }
.rope-edge { stroke: #4a2c12; stroke-width: 9 }
.rope { stroke: var(--rope); stroke-width: 5 }
.knot { fill: var(--rope); stroke: #4a2c12; stroke-width: 3 }

.arms { fill: none; stroke: #5a3620; stroke-width: 7; stroke-linecap: round }
.shoulders { stroke: #2a1c14; stroke-width: 2 }
.head { fill: #241610 }
.brim { fill: #e3b860; stroke: #8a5f22; stroke-width: 2 }

@media (prefers-reduced-motion: no-preference) {
  .crew { transition: translate 0.22s ease-out }
  .line path { stroke-dasharray: 1; animation: throw 0.22s 0.15s ease-out backwards }
  .hauling .hauler { animation: heave 0.32s ease-in-out infinite alternate }
}

@keyframes throw { from { stroke-dashoffset: 1; opacity: 0 } }
@keyframes heave { to { translate: 0 9px } }
