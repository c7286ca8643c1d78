@import "stet/look";
@palette { color: #ffc233; gray: cool }

:root {
  --seed: #ffc233;
  --meat: #e8323f;
  --meat-text: #ff8088;
  --ivory: #fff4dc;
  --night: #171a33;
  --well: #0f1126;
  --trim: #ffc23344;
  --font-size: 14px;
  --font-heading: "Iowan Old Style", Palatino, Georgia, serif;
}

body { margin: 0; }

main {
  display: grid;
  grid-template: "garden side" minmax(0, 1fr) "tray side" auto / minmax(0, 1fr) 300px;
  height: 100dvh;
  color: var(--ivory);
  background: var(--night);
}

.stage { grid-area: garden; position: relative; }
.stage canvas { position: absolute; width: 100%; height: 100%; touch-action: none; cursor: pointer; }
.stage canvas:focus-visible { outline-offset: -2px; }
.stage canvas:not(:focus-visible) ~ :is(.crosshair, .with-crosshair) { display: none; }
.crosshair { position: absolute; width: 16px; height: 16px; margin: -8px; border: 2px solid var(--ivory); border-radius: 50%; box-shadow: 0 0 0 2px var(--night); pointer-events: none; }
.stage .anchor { position: absolute; width: 1px; height: 1px; pointer-events: none; }
.dish-label { width: max-content; min-width: 0; padding: 3px 8px; border: 1px solid var(--trim); border-radius: 6px; color: var(--ivory); background: var(--night); font-size: 13px; line-height: 1.3; text-align: center; pointer-events: none; }
.stage > p { position: absolute; inset: 40% 1rem auto; text-align: center; }

aside {
  grid-area: side;
  display: flex;
  flex-direction: column;
  gap: 12px;
  padding: 14px 16px;
  overflow-y: auto;
  border-left: 1px solid var(--trim);
}

aside section { display: grid; gap: 6px; padding-top: 10px; border-top: 1px solid var(--trim); }
aside p { margin: 0; line-height: 1.35; }
h1, h2 { margin: 0; font-weight: 500; }
h1 { margin-bottom: 4px; font-size: 19px; color: var(--seed); }
h2 { font-size: 17px; }
b.seed { color: var(--seed); }
b.meat { color: var(--meat-text); }
dialog { width: 38rem; background: var(--night); border: 1px solid var(--trim); }
dialog.with-entries { width: 54rem; }
dialog h2 { margin-bottom: 1rem; color: var(--seed); outline: none; }
dialog, dialog * { --background: var(--night); --card: var(--night); --popover: var(--night); }
.toasts { --toasts-inset: auto auto 8.5rem 0.5rem; }

/* In its usual place a notice would cover the book's entries, and lower down its buttons. */
.toasts.over-entries { --toasts-inset: 0.5rem 0.5rem auto auto; }

/* A touch screen has larger words and buttons, so its panel is wider and more closely set. */
@media (pointer: coarse) and (width > 760px) {
  main { grid-template-columns: minmax(0, 1fr) 340px; }
  aside { gap: 5px; padding-block: 8px; }
  aside section { gap: 4px; padding-top: 5px; }
}

@media (max-width: 760px) {
  main { grid-template: "garden" 60dvh "tray" auto "side" 1fr / minmax(0, 1fr); height: auto; min-height: 100dvh; }
  aside { border: 0; }
  dialog.with-entries { padding-inline: 16px; }
}
