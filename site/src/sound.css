.volume { display: flex; gap: 10px; align-items: center; padding: 0 12px; color: var(--dim) }
input { flex: 1; min-width: 0 }
