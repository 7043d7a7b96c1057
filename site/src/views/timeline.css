input[type=search] { flex: 1 1 14rem; width: auto; max-width: 23rem }

.timeline { padding: 0.5rem 1rem }
.line { display: grid; grid-template-columns: 17.5rem 1fr 7rem; column-gap: 0.75rem; min-height: 3.1rem }
.line + .line { border-top: 1px solid color-mix(in srgb, var(--thread) 55%, transparent) }
.line.heading { position: sticky; top: 3.25rem; z-index: 1; min-height: 0; background: var(--sheet) }
.after { align-self: center }

.turn {
  top: calc(50% - 0.85rem);
  height: 1.7rem;
  container-type: inline-size;
  overflow: hidden;
  border: 1px solid var(--kid);
  border-radius: 0.5rem;
  background: var(--kid-soft);
  color: var(--kid-ink);
  font-size: 0.78rem;
  font-weight: 600;
  line-height: 1.6rem;
  text-align: center;
  white-space: nowrap;
}

.marked { inset-block: 0; background: color-mix(in srgb, var(--thread) 35%, transparent) }
.name { display: inline-block }

/* A bar that's too short for a name has just its initial. */
@container (width < 1.7rem) {
  .name { font-size: 0 }
  .name::first-letter { font-size: 0.72rem }
  .turn > :global(svg) { display: none }
}

@media (width < 56rem) {
  .line { grid-template-columns: 1fr auto; padding-top: 0.5rem }
  .line > :global(.track), .line > :global(.ruler) { grid-row: 2; grid-column: 1 / -1 }
  .line.heading { padding: 0 }
  .turn { font-size: 0.68rem }
}
