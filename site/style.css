@import "stet/look";

@palette { color: #2f5fd0; gray: warm; buttons: ink }

:root {
  --floor: light-dark(#fffdf8, #3a3835);
  --grout: light-dark(#e2dccf, #242321);
  --wall: light-dark(#3d414b, #0c0c0d);
  --ice: light-dark(#cdeaf6, #24505f);
  --glint: light-dark(#ffffff, #5f97aa);
  --reward: #15803d;
  --penalty: #c92f2f;
  --highlight: light-dark(#ffe98f, #5f4d10);
  --highlight-edge: light-dark(#cf9400, #f2c53d);
}

.planner { --strategy: light-dark(#1f5bd8, #7fb0ff) }
.short_sighted { --strategy: light-dark(#d4560a, #ffa057) }
.loss_averse { --strategy: light-dark(#a1239b, #f096ea) }

html, body { background: light-dark(#f6f3ec, #191817) }

/* A scroll bar that came and went would move the board sideways. */
html { scrollbar-gutter: stable }

.panel {
  display: grid;
  grid-template-columns: minmax(0, 1fr);
  gap: 0.55rem;
  padding: 0.8rem 0.9rem;
  border: 1px solid var(--border);
  border-radius: 0.8rem;
  background: var(--card);
  font-size: 0.875rem;
}

.panel h2 { margin: 0; font-size: 0.95rem }
.panel p { margin: 0 }
.hint { margin: 0; font-size: 0.85rem; color: var(--muted-foreground); text-align: center }

/* The data tables here are small, and sit inside panels. */
.compact :is(th, td) { height: auto; padding: 0.3rem 0.1rem; font-size: 0.8rem; text-align: center; white-space: nowrap }
.compact :is(th, td):first-child { text-align: start }

.app { display: grid; grid-template-columns: minmax(0, 1fr); gap: 0.75rem; max-width: 100rem; margin-inline: auto; padding: 0.75rem 1.25rem 1.25rem }
.bench { display: grid; grid-template-columns: 15.5rem minmax(0, 1fr) 22.5rem; gap: 1rem; align-items: start; outline: none }
.controls, .stage, .results { display: grid; grid-template-columns: minmax(0, 1fr); gap: 0.75rem }
.stage { gap: 0.4rem }

/* Figures from before the last change fade, unless the new ones come almost at once. */
.stale { opacity: 0.35; transition: opacity 0.1s 0.1s }

/* On a laptop, the Design screen's figures close up, so that the chart under them stays in view. */
@media (width > 68rem) and (max-height: 58rem) {
  .figures { gap: 0.5rem; line-height: 1.3 }
  .figures .panel { gap: 0.35rem; padding-block: 0.55rem; font-size: 0.82rem }
  .figures select { height: 1.75rem; min-height: 0; padding-block: 0 }
  .figures .compact :is(th, td) { padding-block: 0.2rem }
}

@media (max-width: 68rem) {
  .bench { grid-template-columns: 15.5rem minmax(0, 1fr) }
  .results { grid-column: 1 / -1; grid-template-columns: repeat(auto-fit, minmax(min(20rem, 100%), 1fr)); align-items: start }
}

/* On a phone, the brushes or the walking buttons come right under the board, and the sliders last. */
@media (max-width: 46rem) {
  .app { padding-inline: 0.75rem }
  .bench { grid-template-columns: minmax(0, 1fr); gap: 0.6rem }
  .controls, .stage { display: contents }
  .controls > :first-child { order: 1 }
  .results { order: 2 }
  .stage > :last-child { order: 3 }
  .controls > :not(:first-child) { order: 4 }
  .stage > .hint { min-height: 2lh }
}
