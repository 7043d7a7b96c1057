.title { --garment-size: clamp(3.5rem, 10vw, 5.5rem); display: flex; flex: 1 1 20rem; align-items: center; gap: 1rem }

/* The stops hang on a thread. */
.stops { margin: 0; padding: 0 0 0 0.45rem; list-style: none }
.stops li { position: relative; margin: 0; padding: 0.35rem 0 0.35rem 1.25rem; border-left: 2px dashed var(--thread) }
.trip { font-size: 0.875rem }
.here::before, .stay::before {
  content: "";
  position: absolute;
  top: 0.65rem;
  left: calc(-0.4rem - 1px);
  width: 0.8rem;
  height: 0.8rem;
  border-radius: 50%;
  background: var(--kid, var(--foreground));
}
