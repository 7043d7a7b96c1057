.item-label { display: flex; align-items: center; gap: 0.65rem; min-width: 0; line-height: 1.25 }
.item-label small { display: block; white-space: normal }
.item-name { overflow-wrap: anywhere }
.item-name a { color: inherit; font-weight: 600; text-decoration: none }
.item-name a:hover { text-decoration: underline }
.loan { margin-inline-start: 0.35rem; color: var(--primary-text) }

.kid-name {
  padding: 0.1rem 0.5rem;
  border-radius: 0.5rem;
  background: var(--kid-soft);
  color: var(--kid-ink);
  font-weight: 600;
  text-decoration: none;
  overflow-wrap: anywhere;
}
.kid-name:hover { outline: 1px solid var(--kid) }

.lacks { --garment-size: 1.6rem; display: grid; gap: 0.3rem; margin: 0; padding: 0; list-style: none }
.lacks li { display: flex; align-items: center; gap: 0.5rem; margin: 0 }

/* Something that's missing is drawn as an empty outline. */
.lacks .wanted { --cloth: transparent; stroke: var(--muted-foreground); stroke-dasharray: 2.5 3 }
