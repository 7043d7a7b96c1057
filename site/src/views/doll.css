.doll {
  --cardboard: #ecd5b3;
  display: block;
  overflow: visible;
  fill: none;
  stroke-linecap: round;
  stroke-linejoin: round;
}
.paper { stroke: var(--cardboard) }
.own-pants { stroke: light-dark(#cfcac2, #6f6a64) }
.own-top { color: light-dark(#fff, #a39e97); stroke: currentColor; filter: drop-shadow(0 0 0.4px #0007) }
.clothes { color: var(--cloth); stroke: currentColor; filter: drop-shadow(0 0 0.4px #0009) }
.solid { fill: currentColor; stroke-width: 4 }
.head { fill: var(--cardboard) }
.hair { fill: var(--kid) }
.face { stroke: #4a3526; stroke-width: 1.4 }
