.tray {
  grid-area: tray;
  display: flex;
  justify-content: center;
  gap: 2px;
  padding: 6px;
  border-top: 1px solid var(--trim);
}

button {
  display: flex;
  flex: 0 1 92px;
  flex-direction: column;
  align-items: center;
  gap: 2px;
  min-width: 0;
  padding: 5px 0 2px;
  border-radius: 8px;
  font-size: clamp(10px, 2.6vw, 13px);
  white-space: nowrap;
}

button:hover { background: #ffffff12; }
button[aria-pressed="true"] { background: #ffc23322; box-shadow: inset 0 0 0 1.5px var(--seed); }
svg { width: 36px; height: 36px; }
.china { fill: #eef2fa; }
.pattern { fill: none; stroke: #2c50b8; stroke-width: 0.8; stroke-dasharray: 1.65; }
.seed { fill: var(--seed); stroke: #a86a10; stroke-width: 0.4; }
.meat { fill: var(--meat); stroke: #8a1428; stroke-width: 0.4; }
