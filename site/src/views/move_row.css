.move { flex-wrap: nowrap; justify-content: space-between }
.move > button { flex: none }
.move > small { flex: 0 0 4.5rem; text-align: end }
