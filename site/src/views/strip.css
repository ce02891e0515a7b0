svg {
  display: block;
  fill: none;
  stroke: var(--ink);
  stroke-width: 0.7;
  stroke-linecap: round;
  stroke-linejoin: round;
}
text { fill: var(--ink); stroke: none; font: 700 14px var(--font-sans) }

.strip { width: 100%; max-width: 26rem }
.loupe { flex: none; width: 5.5rem }

.paper { fill: var(--sheet) }
.mark { stroke: var(--suspect); stroke-width: 1.2; vector-effect: non-scaling-stroke }
.hole { fill: var(--suspect) }
.line { stroke: var(--suspect); stroke-width: 2.5; stroke-linecap: butt }
.faint { opacity: 0.28 }

.backlit .paper { fill: #cfc8ba }
.halo { stroke: none; filter: blur(3px) }
.pale { fill: #fffefb }
.dark { fill: #7d7569 }
