@import "stet/look";
@palette { color: #d9773f; gray: cool }

:root { --font-size: 14px; --font-heading: "Iowan Old Style", Palatino, Georgia, serif; }
html, body { margin: 0; background: #0d0f15; }

.workshop {
  display: grid;
  grid-template: "header aside" auto "stage aside" minmax(0, 1fr) "footer aside" auto / minmax(0, 1fr) 22rem;
  height: 100dvh;
  background: #0d0f15;
}

.workshop > header, .workshop > footer {
  display: flex;
  flex-wrap: wrap;
  align-items: center;
  gap: 0.5rem 1rem;
  padding: 0.6rem 1rem;
}

.workshop > header { grid-area: header; }
.workshop > footer { grid-area: footer; }
h1 { margin: 0 auto 0 0; font-size: 1.35rem; font-weight: 500; color: #f0b48c; }
.hint { flex: 1 1 12rem; margin: 0; line-height: 1.25; }

.stage { grid-area: stage; position: relative; }
.stage .alert { position: absolute; inset: 40% 15% auto; }
#tank { position: absolute; inset: 0; width: 100%; height: 100%; touch-action: none; cursor: crosshair; }
#tank.with-move { cursor: grab; }
#tank.with-move:active { cursor: grabbing; }

aside {
  grid-area: aside;
  display: flex;
  flex-direction: column;
  gap: 0.9rem;
  padding: 1rem;
  overflow-y: auto;
  background: #14171f;
  border-left: 1px solid #252a36;
}

.supply { display: grid; gap: 0.5rem; }
.switches { display: flex; gap: 1.5rem; }
.knob { display: grid; grid-template-columns: 3.5rem 1fr 2.6rem; align-items: center; gap: 0.5rem; }
.knob .number { text-align: right; }

@media (max-width: 820px) {
  .workshop { grid-template: "header" "stage" "footer" "aside" / minmax(0, 1fr); height: auto; }
  .workshop > header, .workshop > footer { padding-inline: 0.6rem; }
  .stage { aspect-ratio: 128 / 91; max-height: 90dvh; width: 100%; }
  aside { border-left: none; }
}
