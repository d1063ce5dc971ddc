ul { display: flex; flex-wrap: wrap; justify-content: center; gap: 0.2rem 1.1rem; margin: 0; padding: 0; font-size: 0.8rem; color: var(--muted-foreground) }
li { display: flex; align-items: center; gap: 0.4rem; margin: 0 }
i, svg { width: 1rem; height: 1rem; border-radius: 3px }
.direct { background: var(--highlight); border: 2px solid var(--highlight-edge) }
.detour { background: color-mix(in srgb, var(--highlight) 40%, var(--floor)); border: 1.5px dashed var(--highlight-edge) }
.hatched { background: repeating-linear-gradient(135deg, var(--floor) 0 3px, var(--grout) 3px 5px); border: 1px solid var(--grout) }
