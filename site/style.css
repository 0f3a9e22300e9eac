@import "stet/look";
@palette { color: #d9773f; gray: cool }

:root { --font-size: 14px; --font-heading: "Iowan Old Style", Palatino, Georgia, serif; }
html, body { margin: 0; background: #0d0f15; }

.workshop {
  display: grid;
  grid-template: "header aside" auto "stage aside" minmax(0, 1fr) "footer aside" auto / minmax(0, 1fr) 22rem;
  height: 100dvh;
  background: #0d0f15;
}

.workshop > header, .workshop > footer {
  display: flex;
  flex-wrap: wrap;
  align-items: center;
  gap: 0.5rem 1rem;
  padding: 0.6rem 1rem;
}

.workshop > header { grid-area: header; }
.workshop > footer { grid-area: footer; }
h1 { margin: 0 auto 0 0; font-size: 1.35rem; font-weight: 500; color: #f0b48c; }
.hint { flex: 1 1 20rem; margin: 0; line-height: 1.25; }

.stage { grid-area: stage; position: relative; }
.stage .alert { position: absolute; inset: 40% 15% auto; pointer-events: none; }
.stage .unsaved { inset: 0 0.6rem auto; margin: 0; padding-block: 0.15rem; font-size: 0.8rem; }
h2[tabindex] { outline: none; }

#tank {
  position: absolute;
  inset: 0;
  width: 100%;
  height: 100%;
  touch-action: none;
  cursor: crosshair;
}

#tank:focus-visible { outline-offset: -2px; }
#tank.with-move { cursor: grab; }
#tank.with-move:active { cursor: grabbing; }

aside {
  grid-area: aside;
  display: flex;
  flex-direction: column;
  gap: 0.7rem;
  padding: 0.75rem 1rem;
  overflow-y: auto;
  background: #14171f;
  border-left: 1px solid #252a36;
}

aside section h2 {
  display: flex;
  justify-content: space-between;
  margin: 0 0 0.4rem;
  font: inherit;
  color: var(--muted-foreground);
}

aside b { color: var(--foreground); font-weight: 600; font-variant-numeric: tabular-nums; }

.loupes { display: grid; grid-template-columns: 1fr 1fr; }
.loupes figure { display: grid; justify-items: center; gap: 0.4rem; margin: 0; }

.loupes canvas {
  width: 7.5rem;
  height: 7.5rem;
  border-radius: 50%;
  box-shadow: 0 0 0 2px var(--rim);
}

.loupes figcaption { display: flex; gap: 0.4rem; font-size: 1rem; color: var(--rim); }
.thinnest { --rim: #7df0d0; }
.thickest { --rim: #ff7ab0; }

.coat { --ink: #f0a06a; }
.bars { --ink: #a8502a; }
.solution { --ink: #2b7be0; }
.arriving { --ink: #9fd2ff; }
.goal { --ink: #7df0d0; }

.profile svg {
  display: block;
  width: 100%;
  height: 4.8rem;
  background: #0d0f15;
  border-radius: 4px;
}

.profile polygon { fill: var(--ink); opacity: 0.85; }

.profile polyline {
  fill: none;
  stroke: var(--ink);
  stroke-width: 1.2;
  vector-effect: non-scaling-stroke;
}

.profile polyline.goal { stroke-dasharray: 3 4; }

.key {
  display: flex;
  justify-content: space-between;
  margin: 0.35rem 0 0;
  padding: 0;
  list-style: none;
  font-size: 0.85rem;
  font-variant-numeric: tabular-nums;
  color: var(--muted-foreground);
}

.key li { margin: 0; }
.key li::before { content: "●"; margin-right: 0.3rem; color: var(--ink); }
.shares { display: flex; height: 0.6rem; overflow: hidden; border-radius: 4px; }
.shares span { background: var(--ink); }

/* It keeps room for two lines, so that the knobs below don't jump as it changes. */
.advice {
  flex: none;
  min-height: 2.7em;
  margin: 0;
  padding-left: 0.7rem;
  line-height: 1.35;
  border-left: 2px solid #d9773f;
}

.target progress { display: block; width: 100%; }
.target p { margin: 0.35rem 0 0; font-size: 0.85rem; }
.toasts { --toasts-inset: auto 23rem 5rem auto; }

.supply { display: grid; gap: 0.5rem; }
.switches { display: flex; align-items: center; gap: 1.5rem; }
#clock { margin-left: auto; }
.knob { display: grid; grid-template-columns: 3.5rem 1fr 2.6rem; align-items: center; gap: 0.5rem; }
.knob .number { text-align: right; }

.notebook-buttons { display: grid; grid-template-columns: 1fr 1fr; gap: 0.5rem; }

dialog.notebook[open] {
  display: flex;
  flex-direction: column;
  gap: 0.6rem;
  width: min(25rem, 100vw);
  max-width: none;
  padding: 0.75rem 0 0;
  background: #14171f;
}

/* The bath runs on behind it. */
dialog.notebook::backdrop { background: rgb(0 0 0 / 0.2); backdrop-filter: none; }
dialog.notebook > * { margin: 0 1rem; }
dialog.notebook > header { display: flex; align-items: center; justify-content: space-between; }
dialog.notebook h2 { margin: 0; }
dialog.notebook > .entries { flex: 1; min-height: 0; margin: 0; padding: 0 1rem; overflow-y: auto; }
.entries ul { margin: 0; padding: 0; list-style: none; }

.entry {
  display: grid;
  grid-template-columns: 120px minmax(0, 1fr);
  gap: 0.4rem 0.75rem;
  margin: 0;
  padding: 0.7rem 0;
  border-top: 1px solid #252a36;
}

.entry h3 { display: flex; align-items: center; gap: 0.4rem; margin: 0; font: inherit; font-weight: 600; }
.entry p { margin: 0; font-variant-numeric: tabular-nums; }
.entry .actions { grid-column: 2; display: flex; gap: 0.5rem; }
.entry p.muted { font-size: 0.85rem; }

.sketch { width: 120px; height: 72px; background: #124fa8; border-radius: 4px; }
.sketch .silver { fill: #aab1bd; }
.sketch .plastic { fill: #c6f02c; stroke: #c6f02c; stroke-width: 0.8; }
.sketch rect { fill: #e08a4c; }
.sketch .wires { stroke: #0d0f15; stroke-width: 0.8; }
.sketch circle { fill: #0d0f15; }

@media (max-width: 820px) {
  .workshop { grid-template: "header" "stage" "footer" "aside" / minmax(0, 1fr); height: auto; }
  .workshop > header, .workshop > footer { padding-inline: 0.6rem; }
  .stage { aspect-ratio: 128 / 91; max-height: 90dvh; width: 100%; }
  aside { border-left: none; }
  .toasts { --toasts-inset: auto 1rem 1rem auto; }
  .workshop > header .segmented { order: 1; }
  .segmented { width: 100%; }
  .segmented button { flex: 1; padding-inline: 0.3rem; }
}

/* The tools make room for Undo beside them. */
@media (max-width: 900px) {
  .workshop > footer { column-gap: 0.5rem; }
  .workshop > footer .segmented { flex: 1; width: auto; }
  .workshop > footer .segmented button { flex: 1; padding-inline: 0.3rem; }
  .hint { flex-basis: 100%; }
}

/* Six buttons only fit across a phone with their icons above their words. */
@media (max-width: 520px) {
  .workshop > footer { align-items: stretch; }
  .workshop > footer button { flex-direction: column; gap: 0.1rem; height: auto; padding-block: 0.3rem; }
}
