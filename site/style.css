@import "stet/look";

@palette { color: #e0a93e; gray: neutral }

:root {
  --font-heading: "Iowan Old Style", "Palatino Linotype", Palatino, Georgia, serif;
  --font-size: 14px;
  --radius: 6px;
  --brass: #ecc069;
  --night: #141118;
  --panel: #1e1a23;
  --line: #38313f;
}

.help { --popover-width: 23rem }
dialog.confirm { overflow-wrap: anywhere }
.save-dialog { padding-bottom: 0; scroll-padding-bottom: 100px }

.app { background: var(--night); display: grid; grid-template: auto minmax(0, 1fr) / minmax(0, 1fr); height: 100dvh }
.app > header { display: flex; flex-wrap: wrap; align-items: center; gap: 6px; padding: 8px 20px; border-bottom: 1px solid var(--line) }
.app > main { display: grid; grid-template: minmax(0, 1fr) / minmax(0, 1fr) 5px min(var(--workshop-width), 55vw) }
.divider { border-left: 1px solid var(--line); background: var(--panel); cursor: col-resize }
.divider:is(:hover, .dragging) { background: var(--brass) }

h1 { margin: 0 auto 0 0; font-size: 24px; font-weight: 500; letter-spacing: 0 }
h1 em { color: var(--brass) }

/* The panel for a piece or a room. */
.settings { display: grid; grid-template-columns: minmax(0, 1fr); gap: 9px }
.settings > header { display: flex; align-items: center; gap: 4px }
.settings h2 { margin: 0 auto 0 0; min-width: 0; font-size: 18px; font-weight: 500; overflow-wrap: anywhere }
.note { display: flex; align-items: center; justify-content: space-between; gap: 10px; margin: 0; color: var(--muted-foreground) }
.note span { min-width: 0; overflow-wrap: anywhere }
.note button { flex: none }
.choices { display: flex; flex-wrap: wrap; gap: 4px; min-width: 0 }
.choices button { display: block; max-width: 100%; overflow: hidden; text-overflow: ellipsis }
.choices [aria-pressed="true"] { border-color: var(--brass); color: var(--brass) }
.reversal { display: flex; align-items: center; justify-self: start; gap: 8px; margin-inline-start: 54px; font-weight: 400 }

/* A control on one line, between its name and its reading. */
.setting { display: flex; align-items: center; gap: 10px; min-width: 0; font-weight: 400 }
.setting > :first-child { flex: none; width: 44px; color: var(--muted-foreground) }
.setting > :is(input, select) { flex: 1; min-width: 0 }
.reading { flex: none; width: 40px; text-align: end; font-variant-numeric: tabular-nums }
input[type="range"] { accent-color: var(--brass) }

@media (max-width: 860px) {
  .app, .app > main { display: block; height: auto }
  .app { min-height: 100dvh }
  .app > header { justify-content: center; padding: 8px 12px }
  .divider { display: none }
}

@media (max-width: 620px) {
  h1 { flex-basis: 100%; text-align: center }
}
