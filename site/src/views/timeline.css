input[type=search] { flex: 1 1 14rem; width: auto; max-width: 23rem }

.timeline { padding: 0.5rem 1rem }
.line { display: grid; grid-template-columns: 17.5rem 1fr 7rem; column-gap: 0.75rem; min-height: 3.1rem }
.line + .line { border-top: 1px solid color-mix(in srgb, var(--thread) 55%, transparent) }
.line.heading { position: sticky; top: 3.25rem; z-index: 1; min-height: 0; background: var(--sheet) }
.after { align-self: center }

.turn {
  top: 0.7rem;
  height: 1.7rem;
  display: flex;
  align-items: center;
  justify-content: center;
  border: 1px solid var(--kid);
  border-radius: 0.5rem;
  background: var(--kid-soft);
  color: var(--kid-ink);
  font-size: 0.78rem;
  font-weight: 600;
  white-space: nowrap;
}

.marked { inset-block: 0; background: color-mix(in srgb, var(--thread) 35%, transparent) }

/* A bar that's too short for its name has a tag below it instead. */
.tags { position: relative; display: grid; grid-auto-flow: dense; row-gap: 1px; padding-block: 2.4rem 0.3rem; pointer-events: none }
.name-tag {
  justify-self: start;
  max-width: 100%;
  padding-inline: 2px;
  border-left: 2px solid var(--kid);
  color: var(--kid-ink);
  font-size: 0.72rem;
  font-weight: 600;
  line-height: 1.35;
  overflow-wrap: anywhere;
}
.name-tag.hangs-left { justify-self: end; border-left: 0; border-right: 2px solid var(--kid) }
.turn[data-room=nowhere] { border-radius: 0.5rem 0.5rem 0 0; font-size: 0 }

@media (width < 70rem) {
  .turn[data-room=if_wide] { border-radius: 0.5rem 0.5rem 0 0; font-size: 0 }
}

@media (width >= 70rem) {
  .name-tag[data-room=if_wide] { display: none }
}

@media (width < 56rem) {
  .line { grid-template-columns: 1fr auto; padding-top: 0.5rem }
  .line > :global(.track), .line > :global(.ruler) { grid-row: 2; grid-column: 1 / -1 }
  .line.heading { padding: 0 }
  .turn, .name-tag { font-size: 0.68rem }
}
