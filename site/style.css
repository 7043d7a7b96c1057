@import "stet/look";

@palette { color: #b8432f; gray: warm }

:root {
  --radius: 10px;
  --font-heading: "Iowan Old Style", "Palatino Linotype", Palatino, Georgia, "Liberation Serif", serif;
  --paper: light-dark(#faf5ec, #1a1715);
  --sheet: light-dark(#fffefb, #24201d);
  --thread: light-dark(#dccfba, #453d36);
  --row-background: var(--paper);
  --cold: light-dark(#e3eef6, #212c36);
  --warm: light-dark(#fdf0cf, #362d1b);
  --mild: light-dark(#eaf1dd, #252d1f);
}

body, .shell, .shell > header, thead th { background: var(--paper) }
main.flow { max-width: 76rem }
h1 { font-size: clamp(1.8rem, 4vw, 2.5rem); line-height: 1.1; overflow-wrap: anywhere }
h2, h3 { font-family: var(--font-heading) }
h2 { font-size: 1.5rem }
h3 { font-size: 1.2rem }
.brand { font-family: var(--font-heading); font-size: 1.25rem; white-space: nowrap }
main.flow > section { border-top: 2px dashed var(--thread) }
.card { background: var(--sheet); border-color: var(--thread) }

.tools { --gap: 0; flex-wrap: nowrap }
.cards { display: grid; grid-template-columns: repeat(auto-fill, minmax(min(17rem, 100%), 1fr)); gap: 1rem }
.cards > * { align-content: start; justify-content: start; min-width: 0 }
.spread { display: flex; align-items: center; justify-content: space-between; gap: 0.75rem }
.halves { display: grid; grid-template-columns: repeat(auto-fit, minmax(min(22rem, 100%), 1fr)); align-items: start; gap: 1rem }
.pair { display: grid; grid-template-columns: repeat(auto-fit, minmax(10rem, 1fr)); align-items: start; gap: 1rem }

/* Each child has a color, which is the same on every screen. */
[data-kid] {
  --kid-soft: light-dark(oklch(0.89 0.075 var(--hue)), oklch(0.42 0.08 var(--hue)));
  --kid: light-dark(oklch(0.62 0.14 var(--hue)), oklch(0.74 0.12 var(--hue)));
  --kid-ink: light-dark(oklch(0.32 0.08 var(--hue)), oklch(0.95 0.04 var(--hue)));
}
[data-kid="0"] { --hue: 300 }
[data-kid="1"] { --hue: 160 }
[data-kid="2"] { --hue: 55 }
[data-kid="3"] { --hue: 245 }
[data-kid="4"] { --hue: 5 }
[data-kid="5"] { --hue: 105 }
[data-kid="6"] { --hue: 200 }
[data-kid="7"] { --hue: 335 }
[data-kid="8"] { --hue: 135 }
[data-kid="9"] { --hue: 272 }

[data-cloth=red] { --cloth: #d8493a }
[data-cloth=orange] { --cloth: #ee8a3c }
[data-cloth=yellow] { --cloth: #f4c636 }
[data-cloth=green] { --cloth: #5d9e55 }
[data-cloth=teal] { --cloth: #33a09c }
[data-cloth=blue] { --cloth: #5093d6 }
[data-cloth=navy] { --cloth: #3a5188 }
[data-cloth=purple] { --cloth: #8c62b8 }
[data-cloth=pink] { --cloth: #f08fa8 }
[data-cloth=brown] { --cloth: #a0714b }
[data-cloth=cream] { --cloth: #f0e4c8 }
[data-cloth=gray] { --cloth: #9a9ca1 }

@media print {
  body, .shell { background: none }
  .screen-only { display: none }
}
