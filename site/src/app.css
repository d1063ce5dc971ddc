.app { display: grid; grid-template-columns: minmax(0, 1fr); gap: 0.75rem; max-width: 100rem; margin-inline: auto; padding: 0.75rem 1.25rem 1.25rem }
.bench { display: grid; grid-template-columns: 15.5rem minmax(0, 1fr) 22.5rem; gap: 1rem; align-items: start }
.controls, .stage, .results { display: grid; grid-template-columns: minmax(0, 1fr); gap: 0.75rem }
.stage { gap: 0.4rem }

/* Figures from before the last change fade, unless the new ones come almost at once. */
.stale { opacity: 0.35; transition: opacity 0.1s 0.1s }
