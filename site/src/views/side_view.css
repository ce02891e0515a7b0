svg { display: block; width: 100%; fill: none; stroke-linejoin: round; overflow: visible }

.sheet { stroke: var(--ink); stroke-width: 1.7; pointer-events: none }

.borders { stroke: var(--soft-ink); stroke-dasharray: 1 2; vector-effect: non-scaling-stroke }

.fittings { stroke: var(--soft-ink); stroke-width: 0.6 }
.fittings text { fill: var(--soft-ink); stroke: none; font: italic 13px var(--serif) }
.drips { stroke-dasharray: 2 6; opacity: 0.7 }
.scale { stroke: var(--ink); stroke-width: 0.8 }

.part {
  stroke: var(--suspect);
  stroke-width: 0.8;
  cursor: pointer;
  transition: opacity 0.6s, stroke 0.6s;
}
.body { fill: var(--tint); stroke-width: 1.3; transition: fill 0.6s }
.loop { stroke-width: 1.3 }
.detail { stroke-width: 0.5 }
.leader { stroke: var(--ink); stroke-width: 0.5 }
.pin { fill: var(--ink); stroke: none }
.detail, .leader, .pin { pointer-events: none }

.part.out { stroke: var(--soft-ink); opacity: 0.36 }
.out .body { fill: var(--page) }
.part.lit { opacity: 1 }
.lit .body, .lit .loop { stroke-width: 2.2 }

/* A loop is too thin to point at, so it has a wider stroke that can't be seen. */
.reach { stroke: transparent; stroke-width: 12 }

.trail { stroke: var(--suspect); stroke-width: 8; stroke-linecap: round; pointer-events: none }
.trail.repeats { stroke-dasharray: 0 var(--period) }
.trail.scattered { stroke-dasharray: 0 60 0 210 0 25 0 140 0 330 0 45 0 90 }
.trail.unbroken { stroke-width: 3.5 }
.flaw { stroke: var(--ink); stroke-width: 7 }

@media (prefers-reduced-motion: no-preference) {
  .spokes { animation: turn linear infinite var(--motion) }
  .spokes.backward { animation-direction: reverse }
  .trail { animation: travel linear infinite var(--motion) }
}

@keyframes travel { from { stroke-dashoffset: var(--period) } }
@keyframes turn { to { transform: rotate(1turn) } }
