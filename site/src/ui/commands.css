footer { display: flex; gap: 6px; margin-top: auto; }
button[aria-pressed="true"] { color: var(--night); background: var(--seed); }
