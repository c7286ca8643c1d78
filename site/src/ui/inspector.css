header { display: flex; align-items: center; margin-bottom: -6px; }
h2 { flex: 1; }
canvas { --full-height: clamp(110px, 100dvh - 650px, 230px); width: 100%; height: var(--full-height); border-radius: 8px; }
#bands { line-height: 1.35; font-variant-numeric: tabular-nums; }
.prospect { color: var(--seed); }
.diet { display: grid; grid-template-columns: minmax(0, 170px) minmax(86px, 1fr); gap: 10px; }
dl { display: grid; align-content: space-between; margin: 0; line-height: 1.3; font-variant-numeric: tabular-nums; }
dt { font-weight: 600; color: var(--ivory); }
dd { margin: 0; white-space: nowrap; }
dl > :nth-child(1) dt { color: var(--seed); }
dl > :nth-child(2) dt { color: var(--meat-text); }

/* Beside the garden, the portrait gives up some height before the panel has to scroll. */
@media (width > 760px) {
  #inspector { display: flex; flex: 1; flex-direction: column; }
  canvas { flex: auto; height: 110px; max-height: var(--full-height); }
}
