.cupboard { max-width: 36rem }
.cupboard .pair { grid-template-columns: 3fr 2fr }

/* All of a line is its tick box's label, so that a thumb can't miss. */
.surplus { margin: 0; padding: 0; list-style: none }
.surplus li { margin: 0; border-top: 1px solid var(--thread) }
.surplus label { display: flex; align-items: center; gap: 0.75rem; width: 100%; padding-block: 0.6rem; cursor: pointer }
.surplus input { flex: none; width: 1.5rem; height: 1.5rem; margin: 0; scroll-margin-bottom: 6rem }
.surplus span { min-width: 0; line-height: 1.25; overflow-wrap: anywhere }
.surplus small { display: block }

/* It stays in sight above a phone's bottom bar. The top bar is 3.25rem high. */
.give {
  position: sticky;
  bottom: calc(var(--look-bars) - 3.25rem);
  padding-block: 0.6rem;
  border-top: 1px solid var(--thread);
  background: var(--paper);
}
.give button { min-height: 2.75rem }
