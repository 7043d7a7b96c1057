.portrait { padding: 0.6rem }
.homes { display: flex; flex-wrap: wrap; gap: 0.6rem }

.home { padding: 0.7rem 0.9rem 0.4rem; border-radius: var(--radius); background-color: var(--mild); transition: background-color 0.3s }
.home[data-weather=summer] { background-color: var(--warm) }
.home[data-weather=winter] {
  --flake: light-dark(#fff, #ffffff30);
  background:
    linear-gradient(var(--cold) 2rem, transparent 3rem calc(100% - 6.5rem), var(--cold) calc(100% - 5rem)),
    radial-gradient(circle at 12px 14px, var(--flake) 2.5px, transparent 3px) 0 0 / 61px 53px,
    radial-gradient(circle at 30px 40px, var(--flake) 1.5px, transparent 2px) 0 0 / 43px 71px,
    var(--cold);
}
.home header { display: flex; align-items: baseline; justify-content: space-between; gap: 1rem }
.home h2 { font-size: 1.1rem }
.weather { color: var(--muted-foreground); font-size: 0.85rem; text-align: end; white-space: nowrap; min-width: 5.5rem }
.weather :global(svg) { margin-inline-end: 0.3rem }
.home ul { display: flex; flex-wrap: wrap; justify-content: space-evenly; margin: 0; padding: 0; list-style: none }

.sitter { display: grid; justify-items: center; align-content: start; width: 7.6rem; margin: 0; line-height: 1.3; text-align: center }
.stand { height: 11rem; margin-block: 0.4rem }
.stand > :global(svg) { width: 6.5rem; height: 100% }
.name { color: inherit; font-weight: 600; text-decoration: none; overflow-wrap: anywhere }
.name:hover { text-decoration: underline }
.wearing { --garment-size: 1.75rem; display: flex; flex-wrap: wrap; justify-content: center; min-height: 2.2rem; padding-top: 0.25rem }

.time { display: grid; grid-template-columns: 11rem 1fr auto; align-items: center; gap: 0 1rem; padding: 0.8rem 0.6rem 0.3rem }
.time output { font: 700 1.35rem var(--font-heading) }
.time input { width: 100% }

@media (width < 40rem) {
  .home { padding-inline: 0.5rem }
  .sitter { width: 6.6rem }
  .sitter small { font-size: 0.7rem }
  .stand { height: 7rem }
  .portrait { display: flex; flex-direction: column-reverse }
  .time { grid-template-columns: 1fr auto; padding-block: 0.2rem 0.6rem }
  .time input { grid-row: 2; grid-column: 1 / -1 }
}
