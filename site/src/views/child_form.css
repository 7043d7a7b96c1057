.interests { --garment-size: 1.5rem; display: grid; grid-template-columns: repeat(auto-fit, minmax(min(14.75rem, 100%), 1fr)); gap: 0.35rem 1rem; width: 100% }
.interest, .interest label { display: flex; align-items: center; gap: 0.35rem }
.interest label { flex: 1; font-weight: 400; white-space: nowrap }

/* A choice and its number are together as wide as a choice that has none. */
.interest select { width: 7.85rem; margin-inline-start: auto }
.interest:has(input) select { width: 5.5rem }
.interest input { width: 2rem; padding-inline: 0; text-align: center }
