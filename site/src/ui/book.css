figure { position: relative; margin: 0 0 10px; }
canvas { display: block; width: 100%; height: clamp(120px, 26dvh, 220px); border-radius: 8px; }
figcaption { position: absolute; top: 8px; left: 12px; font: 17px var(--font-heading); color: var(--ivory); }

/* Only the entries scroll, so the portrait stays in view. */
.entries { max-height: max(9rem, 74dvh - 15rem); scroll-padding-block: 3rem; }
.row-link { white-space: nowrap; }
