.chart { padding: 0.5rem 1rem }
.fit { display: grid; grid-template-columns: 12rem 1fr 11rem; column-gap: 1rem; border-bottom: 1px solid var(--thread) }
.who { display: grid; gap: 0.2rem; padding-block: 0.6rem }
.answers { --gap: 0.3rem; flex-wrap: nowrap; justify-content: end }
.answers [aria-pressed=true] { background: var(--primary); color: var(--primary-foreground) }

.sized, .seasonal, .granted { top: calc(50% - 0.65rem); height: 1.3rem; border-radius: 0.35rem }
.sized { top: calc(50% - 2px); height: 4px; background: var(--kid) }
.seasonal { border: 1px solid var(--kid); background: var(--kid-soft) }
.granted { background: var(--kid) }

.legend { display: flex; flex-wrap: wrap; gap: 0.25rem 1.25rem; margin-block: 0.7rem 0.3rem; font-size: 0.85rem }
.legend span { display: flex; align-items: center; gap: 0.4rem }
.legend i { --kid: var(--muted-foreground); --kid-soft: var(--secondary); width: 1.5rem; max-height: 0.9rem }

@media (width < 56rem) {
  .fit { grid-template-columns: 1fr auto }
  .fit > :global(.track), .fit > :global(.ruler) { grid-row: 2; grid-column: 1 / -1 }
}
