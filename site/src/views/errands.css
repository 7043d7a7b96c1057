.errands h3 { margin-bottom: 0.35rem }
.broken { flex-wrap: nowrap; justify-content: space-between }
.broken button { flex: none }

@media screen and (width >= 50rem) {
  .errands ul { max-height: 20rem; overflow-y: auto }
}
