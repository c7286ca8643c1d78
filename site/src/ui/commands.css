.toolbar { grid-area: garden; place-self: end start; z-index: 1; display: flex; gap: 4px; margin: 8px; }
button[aria-pressed="true"] { color: var(--night); background: var(--seed); }
