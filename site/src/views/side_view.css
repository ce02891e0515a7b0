svg { display: block; width: 100%; fill: none; stroke-linejoin: round; overflow: visible }

.sheet { stroke: var(--ink); stroke-width: 1.7; pointer-events: none }

.fittings { stroke: var(--soft-ink); stroke-width: 0.6 }
.fittings text { fill: var(--soft-ink); stroke: none; font: italic 13px var(--serif) }
.drips { stroke-dasharray: 2 6; opacity: 0.7 }
.scale { stroke: var(--ink); stroke-width: 0.8 }

.part { stroke: var(--accent); stroke-width: 0.8; transition: opacity 0.6s, stroke 0.6s }
.body { fill: var(--tint); stroke-width: 1.3; transition: fill 0.6s }
.loop { stroke-width: 1.3 }
.detail { stroke-width: 0.5 }
.leader { stroke: var(--ink); stroke-width: 0.5 }
.pin { fill: var(--ink); stroke: none }

.part.out { stroke: var(--soft-ink); opacity: 0.36 }
.out .body { fill: var(--page) }

@media (prefers-reduced-motion: no-preference) {
  .spokes { animation: turn linear infinite }
  .spokes.backward { animation-direction: reverse }
}

@keyframes turn { to { transform: rotate(1turn) } }
