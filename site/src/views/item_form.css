.another { margin-inline-end: auto }

.naming { display: flex; gap: 1rem }
.naming label { flex: 1; min-width: 0 }
.naming .how-many { flex: 0 0 5rem }

.kinds { display: grid; grid-template-columns: repeat(5, 1fr); gap: 0.25rem }
.kinds label {
  position: relative;
  display: grid;
  grid-template-columns: 1fr;
  justify-items: center;
  align-content: start;
  gap: 0.1rem;
  padding: 0.4rem 0;
  border-radius: var(--radius);
  font-size: 0.75rem;
  font-weight: 400;
  text-align: center;
}
.kinds input { position: absolute; inset: 0; width: 100%; height: 100%; margin: 0; opacity: 0; cursor: pointer }
.kinds label:hover { background: var(--secondary) }
.kinds label:has(:checked) { background: var(--selected); box-shadow: inset 0 0 0 1px var(--primary) }
.kinds label:has(:focus-visible) { outline: 2px solid var(--ring) }

.colors { display: flex; flex-wrap: wrap; justify-content: center; gap: 0.6rem }
.colors input {
  appearance: none;
  width: 1.6rem;
  height: 1.6rem;
  margin: 0;
  border: 1px solid #0003;
  border-radius: 50%;
  background: var(--cloth);
  cursor: pointer;
}
.colors input:checked { box-shadow: 0 0 0 2px var(--sheet), 0 0 0 4px var(--foreground) }
