.wall { columns: 19rem; gap: 1rem }
.bag, .outlook { margin-bottom: 1rem; break-inside: avoid }
.bag h3 { margin-bottom: 0.35rem }
.outlook { --gap: 0.55rem; --garment-size: 1.6rem }
.outlook h4 {
  margin-top: 0.3rem;
  color: var(--muted-foreground);
  font-size: 0.72rem;
  letter-spacing: 0.06em;
  text-transform: uppercase;
}
