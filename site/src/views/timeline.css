section > header { display: flex; flex-wrap: wrap; align-items: end; justify-content: space-between; gap: 0.75rem }
input[type=search] { width: 16rem }

.timeline { padding: 0.5rem 1rem }
.line { display: grid; grid-template-columns: 17.5rem 1fr 6.5rem; column-gap: 0.75rem; min-height: 3.1rem }
.line + .line { border-top: 1px solid color-mix(in srgb, var(--thread) 55%, transparent) }
.line.heading { min-height: 0 }
.after { align-self: center }

.turn {
  top: calc(50% - 0.85rem);
  height: 1.7rem;
  padding-inline: 0.2rem;
  overflow: hidden;
  border: 1px solid var(--kid);
  border-radius: 0.5rem;
  background: var(--kid-soft);
  color: var(--kid-ink);
  font-size: 0.78rem;
  font-weight: 600;
  line-height: 1.6rem;
  text-align: center;
  white-space: nowrap;
}

@media (width < 56rem) {
  .line { grid-template-columns: 1fr auto; padding-top: 0.5rem }
  .line > :global(.track), .line > :global(.ruler) { grid-row: 2; grid-column: 1 / -1 }
  .line.heading { position: sticky; top: 0; z-index: 1; padding: 0; background: var(--sheet) }
  .turn { padding: 0; font-size: 0.68rem }
}
