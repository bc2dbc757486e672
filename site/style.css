@import "stet/look";

@palette { color: #8a3a22; gray: warm }

:root {
  color-scheme: light;
  --ink: #3b2c20;
  --red-ink: #98301c;
  --paper: #f5ebd2;
  --border: #cdb991;
  --radius: 2px;
  --font-size: 16px;
  --font-sans: "Iowan Old Style", "Palatino Linotype", Palatino, Georgia, "Liberation Serif", serif;
  --font-heading: var(--font-sans);
}

html, body { margin: 0; height: 100%; overflow: hidden; }
body, dialog, .toast { background: var(--paper); color: var(--ink); }
main { user-select: none; }

canvas { position: fixed; inset: 0; width: 100%; height: 100%; touch-action: none; cursor: crosshair; outline: none; }
canvas.moving { cursor: grab; }

.lettering { position: fixed; inset: 0; width: 100%; height: 100%; pointer-events: none; }
.lettering text { fill: var(--ink); stroke: #f5ebd2d0; stroke-width: 0.42; stroke-linejoin: round; paint-order: stroke; font-size: 1.75px; font-style: italic; text-anchor: middle; text-rendering: geometricPrecision; }
.lettering .sea { fill: #27505ab0; stroke: none; font-size: 2.8px; letter-spacing: 1.9px; }
.lettering .island { letter-spacing: 0.2px; }
.lettering .drowned text { fill: var(--red-ink); }
.lettering .polder { transition: opacity 1s 2s; @starting-style { opacity: 0; } }
.lettering.at-once .polder { transition: none; }

/* A scrap of paper that lies on the chart. */
.slip {
  position: fixed;
  margin: 0;
  padding: 0.15rem 0.7rem;
  border: 1px solid var(--ink);
  background: var(--paper);
  font-style: italic;
  pointer-events: none;
}
.slip[role="alert"] { top: 50%; left: 50%; translate: -50% -50%; padding: 1rem 2rem; }
.estimate { translate: -50% -3.2rem; white-space: nowrap; }
.caption { top: 26px; left: 50%; translate: -50%; width: max-content; max-width: calc(100vw - 660px); text-align: center; }

/* A box with a double rule, like an engraved cartouche. */
.panel {
  position: fixed;
  padding: 0.7rem 1.1rem;
  border: 2px solid var(--ink);
  outline: 1px solid var(--ink);
  outline-offset: -6px;
  background: radial-gradient(var(--paper) 50%, #ecdcb6);
  box-shadow: 2px 3px 0 #3b2c2033;
  font-variant-numeric: tabular-nums;
  line-height: 1.25;
}
.panel p { margin: 0; }
.outlook { font-size: 0.875rem; font-style: italic; }
.outlook button { font: inherit; text-decoration: underline; }
.alarm { color: var(--red-ink); }

.cartouche { top: 26px; left: 26px; width: 288px; text-align: center; }
.cartouche h1 { margin: 0; font-size: 1.5rem; font-weight: 400; letter-spacing: 0.1em; text-transform: uppercase; }
.cartouche h1 i { font-size: 0.75em; letter-spacing: 0; text-transform: none; }
.cartouche dl { display: flex; gap: 0; margin: 0.3rem 0; padding: 0.2rem 0; border-block: 1px solid var(--border); }
.cartouche dl div { position: relative; display: flex; flex: 1; flex-direction: column-reverse; }
.cartouche dl div + div::before { content: "="; position: absolute; top: 0.1rem; left: -0.3em; }
.cartouche dl div:last-child::before { content: "+"; }
.cartouche dl div:last-child dd { color: var(--red-ink); font-weight: 700; }
.cartouche dt { font-size: 0.8rem; font-style: italic; font-weight: 400; }
.cartouche dd { margin: 0; font-size: 1.15rem; }

.gauge { top: 26px; right: 26px; display: flex; gap: 0.9rem; width: 288px; }
.gauge .tide { font-size: 1.25rem; }
.staff { position: relative; flex: none; width: 16px; height: 84px; border: 1px solid var(--ink); }
.staff > div { position: absolute; bottom: 0; width: 100%; }
.staff .water { background: #8ab5b6; }
.staff .swatch { left: -7px; width: 12px; height: 5px; translate: 0 50%; }
.staff .foretold { width: 22px; border-top: 2px solid var(--red-ink); }

.swatch { width: 26px; border: 1px solid var(--ink); border-radius: 5px; }
.swatch.summer { height: 7px; background: #d9b44a; }
.swatch.winter { height: 9px; background: #c06a48; }
.swatch.sea_wall { height: 11px; background: #6c6480; }

.toolbar { bottom: 6px; left: 50%; translate: -50%; display: flex; flex-wrap: wrap; justify-content: center; width: max-content; max-width: calc(100vw - 12px); padding: 7px; }
.toolbar > div { display: flex; padding: 0 4px; }
.toolbar > div + div { border-left: 1px solid var(--border); }
.toolbar button { min-height: 32px; padding: 0 0.55rem; color: var(--ink); font-weight: 400; }
.toolbar button[aria-pressed="true"] { background: var(--ink); color: var(--paper); }
.toolbar button[aria-pressed="true"] .swatch { border-color: var(--paper); }
.toolbar small { color: inherit; font-style: italic; }

.note { padding: 0.8rem 1.2rem; text-align: center; pointer-events: auto; }
.note p { margin-bottom: 0.6rem; font-style: italic; }

/* A leaf of the atlas has browned with age, most of all at its edges. */
.past canvas { filter: sepia(0.22) brightness(0.95); }
.past .lettering { box-shadow: inset 0 0 9vmin 1.5vmin #5a381680; }
.past .panel { background: radial-gradient(#eedcb0 40%, #dfc48c); }
.past .date { color: var(--red-ink); }
.past .toast[data-kind="info"] { display: none; }

/* What lies over the open sea, between the title and the gauge. */
.masthead { position: fixed; top: 26px; left: 50%; translate: -50%; display: flex; flex-direction: column; align-items: center; gap: 6px; width: min(34rem, 100vw - 660px); pointer-events: none; }
.masthead > :is(.panel, .caption) { position: static; translate: none; max-width: 100%; }
.heading { text-align: center; pointer-events: auto; }
.heading .folio { font-size: 0.72rem; letter-spacing: 0.14em; text-transform: uppercase; }
.heading h2 { margin: 0; color: var(--red-ink); font-size: 1.5rem; font-style: italic; font-weight: 400; }
.heading ol { max-height: 17vh; overflow-y: auto; margin: 0.15rem 0 0; padding: 0.2rem 0 0; border-top: 1px solid var(--ink); font-size: 0.9rem; list-style: none; }
.heading li { margin: 0; }

.atlas { width: min(68rem, 100vw - 12px); }
.atlas .turning { flex: 1 1 20rem; align-items: center; }
.atlas input { flex: 1; min-width: 0; margin: 0 0.5rem; accent-color: var(--red-ink); }
.atlas button[aria-disabled="true"] { opacity: 0.35; }

.book-page { width: min(50rem, 94vw); max-width: none; border: 4px double var(--ink); }
.book-page header { display: flex; align-items: center; justify-content: space-between; }
.book-page h2 { margin: 0; font-size: 1.5rem; font-style: italic; font-weight: 400; }
.book-page h3 { margin: 0.8rem 0 0.3rem; font-size: 1.1rem; font-style: italic; font-weight: 400; }
.book-page p { margin: 0.6rem 0; }
.book-page .shortcuts { display: block; columns: 13rem; column-gap: 2rem; }
.book-page .shortcuts > * { break-inside: avoid; }
.book-page :is(th, td, tr) { --row-background: var(--paper); background: var(--paper); }

/* A name may be one long word. */
.gauge .outlook, .caption, .heading li, .toast, .named, .naming { overflow-wrap: anywhere; }

.named { display: flex; align-items: center; gap: 0.25rem; }
.named span { min-width: 0; white-space: normal; }
.named button { flex: none; }

/* It's high on the page, so that a phone's keyboard doesn't cover the reason for a refusal. */
.naming { width: min(24rem, 94vw); margin-top: min(18vh, 9rem); border: 4px double var(--ink); }
.naming label { font-style: italic; }
.naming input { background: #fffaeb; user-select: text; }
.naming p { margin: 0; }

.rival { width: min(24rem, 94vw); border: 4px double var(--ink); }
.rival h2 { font-size: 1.25rem; outline: none; }
.rival button { width: 100%; }
.rival button:not(.primary) { background: none; border: 1px solid var(--ink); }

.toasts { --toasts-inset: 150px 26px auto auto; width: 288px; }
.toast { border: 1px solid var(--ink); font-size: 0.9rem; font-style: italic; }

@media (max-width: 1140px) {
  .toolbar .roomy { display: none; }
}

@media (max-width: 1040px) {
  .toolbar .spare { display: none; }
  .toolbar button { padding: 0 0.45rem; }
}

@media (max-width: 1000px), (max-height: 560px) {
  .cartouche, .gauge { top: 16px; width: min(230px, 50vw - 19px); padding: 0.55rem 0.7rem; font-size: 0.75rem; }
  .cartouche { left: 16px; }
  .gauge { right: 16px; }
  .cartouche h1, .cartouche dd, .gauge .tide { font-size: 0.9rem; }
  .cartouche dt, .outlook { font-size: 0.72rem; }
  .caption { max-width: calc(100vw - 510px); top: 16px; font-size: 0.85rem; }
  .masthead { top: 16px; width: calc(100vw - 510px); }
  .heading { padding: 0.55rem 0.8rem; }
  .heading h2 { font-size: 1.1rem; }
  .heading ol { font-size: 0.8rem; }
  .toasts { --toasts-inset: 180px 16px auto auto; width: 230px; }
}

@media (max-width: 760px) {
  .caption { top: 142px; max-width: calc(100vw - 32px); }
  .toolbar > div { padding: 0; }
  .toolbar > div + div { border-left: none; }
  .toolbar button { min-height: 38px; padding: 0 0.55rem; font-size: 0.85rem; }
  .toolbar .swatch { width: 16px; }
  .toolbar:not(.atlas) small { display: none; }
  .atlas button { padding: 0 0.3rem; font-size: 0.8rem; }
  .atlas > div:not(.turning) { flex: auto; justify-content: space-around; }
}

@media (max-width: 720px) {
  .masthead { top: 142px; width: calc(100vw - 32px); }
}
