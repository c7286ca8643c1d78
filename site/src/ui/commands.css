.toolbar { grid-area: garden; place-self: end start; z-index: 1; display: flex; flex-wrap: wrap-reverse; gap: 4px; max-width: calc(100% - 120px); margin: 8px; }
button[aria-pressed="true"] { color: var(--night); background: var(--seed); }
