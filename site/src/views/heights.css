.entry { display: flex; flex-wrap: wrap; align-items: end; gap: 0.5rem }
.entry label { flex: 1 1 4rem }
.entry .day { flex-basis: 9rem }
.entry select { width: auto }
