.backups { --gap: 0.4rem }
.backups > :global(button) { width: 100% }
.notice { padding: 0.45rem 0.5rem 0.45rem 1rem; border: 1px dashed var(--thread); border-radius: var(--radius); background: var(--warm) }
.notice button { flex: none }
