.pairs { display: grid; gap: 3px }
button { display: flex; align-items: center; justify-content: start; gap: 0.45rem; padding: 0.3rem 0.5rem; border-radius: 0.5rem; background: var(--muted); font-size: inherit }
button:hover { background: var(--accent) }
button[aria-pressed="true"] { background: var(--selected); box-shadow: inset 0 0 0 2px var(--primary-text) }

b { margin-inline-start: auto; min-width: 1.6rem; border-radius: 0.3rem; text-align: center; color: var(--muted-foreground) }
.found { background: var(--highlight); box-shadow: inset 0 0 0 1.5px var(--highlight-edge); color: var(--foreground) }
