@import "stet/look";

@palette { color: #8a3a22; gray: warm }

:root {
  color-scheme: light;
  --ink: #3b2c20;
  --red-ink: #98301c;
  --paper: #f5ebd2;
  --background: #f5ebd2;
  --card: #f5ebd2;
  --popover: #f5ebd2;
  --muted: #eddfbe;
  --accent: #eadab4;
  --border: #cdb991;
  --foreground: #3b2c20;
  --muted-foreground: #66523d;
  --radius: 2px;
  --font-size: 16px;
  --font-sans: "Iowan Old Style", "Palatino Linotype", Palatino, Georgia, "Liberation Serif", serif;
  --font-heading: var(--font-sans);
}

html, body { margin: 0; height: 100%; overflow: hidden; }
main { user-select: none; }

canvas { position: fixed; inset: 0; width: 100%; height: 100%; touch-action: none; cursor: crosshair; }
canvas.moving { cursor: grab; }

/* A scrap of paper that lies on the chart. */
.slip {
  position: fixed;
  margin: 0;
  padding: 0.15rem 0.7rem;
  border: 1px solid var(--ink);
  background: var(--paper);
  font-style: italic;
  pointer-events: none;
}
.slip[role="alert"] { top: 50%; left: 50%; translate: -50% -50%; padding: 1rem 2rem; }
.estimate { translate: -50% -3.2rem; white-space: nowrap; }
