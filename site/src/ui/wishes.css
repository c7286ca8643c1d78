progress { flex: 1; width: 0; }
span { display: flex; align-items: center; gap: 4px; color: var(--seed); }
