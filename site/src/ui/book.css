figure { position: relative; margin: 0 0 10px; }
canvas { display: block; width: 100%; height: clamp(120px, 26dvh, 220px); border-radius: 8px; }
figcaption { position: absolute; top: 8px; left: 12px; font: 17px var(--font-heading); color: var(--ivory); }

/* Only the entries scroll, so the portrait stays in view. */
.entries { max-height: max(9rem, 74dvh - 15rem); scroll-padding-block: 3rem; }
.row-link { white-space: nowrap; }

/* At this width the table's rows become cards. Each takes four lines, so that three fit on a phone:
   the name with its seed and meat, the bands, the build and plumpness, and the wish. */
@media (max-width: 48rem) {
  .entries { max-height: max(9rem, 74dvh - 13.5rem); }
  .entries :global(tbody tr) { display: flex; flex-flow: row wrap; gap: 0 12px; padding: 5px 4px; }
  .entries :global(td) { display: block; flex: none; width: auto; min-height: 0; max-width: 100%; margin: 0; padding: 0; font-size: 13px; line-height: 18px; }
  .entries :global(td:not(:first-child)::before) { position: static; float: none; display: inline; margin: 0 4px 0 0; padding: 0; font-size: 12px; }
  .entries :global(td:first-child) { flex: auto; order: -1; }
  .entries :global(td:is([data-label="Seed"], [data-label="Meat"])) { order: -1; }
  .entries :global(td:is([data-label="Bands"], :last-child)) { width: 100%; }
}
