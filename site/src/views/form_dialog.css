.form-dialog { width: min(34rem, 100vw - 1.5rem); background: var(--sheet) }
.remove { margin-inline-end: auto; color: var(--destructive) }
#form-problem { scroll-margin-block: 4rem }
