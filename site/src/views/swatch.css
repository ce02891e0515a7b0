svg { display: block; width: 100%; max-width: 13rem; stroke-linecap: round; stroke-linejoin: round }

.paper { fill: var(--page); stroke: var(--ink); stroke-width: 0.7 }
.paper.backlit { fill: #cfc8ba }

.mark { fill: none; stroke: var(--suspect); stroke-width: 1.3 }
.repeats, .scattered { stroke-width: 8 }
.unbroken { stroke-width: 3; stroke-linecap: butt }
.hole, .steady, .wanders { fill: var(--suspect) }
.pale { fill: #fffefb }
.dark { fill: #6b645a }
.even { stroke-dasharray: 2 4 }
