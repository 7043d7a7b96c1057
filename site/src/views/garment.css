.garment {
  flex: none;
  width: var(--garment-size, 2.25rem);
  height: var(--garment-size, 2.25rem);
  fill: none;
  stroke: color-mix(in oklab, var(--cloth) 55%, #2a1d14);
  stroke-width: 1.5;
  stroke-linecap: round;
  stroke-linejoin: round;
}
.cloth { fill: var(--cloth) }
