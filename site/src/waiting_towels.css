.towels li { display: flex; align-items: center; gap: 0.8rem; padding: 0.9rem }
.towels li > div:nth-child(2) { flex: 1; min-width: 0 }
.towels p { margin: 0 }
