.growth { width: 100%; height: auto }
rect { fill: color-mix(in srgb, var(--thread) 28%, transparent) }
text { fill: var(--muted-foreground); font-size: 12px }
line { stroke: var(--muted-foreground) }
.now { stroke: var(--thread); stroke-width: 1.5 }
polyline { fill: none; stroke: var(--kid); stroke-width: 2.5; stroke-linecap: round; stroke-linejoin: round }
.projected { stroke-dasharray: 5 6 }
circle { fill: var(--kid); stroke: var(--sheet); stroke-width: 1.5 }

@media (width < 30rem) {
  text { font-size: 14px }
}
