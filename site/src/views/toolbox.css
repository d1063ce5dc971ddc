.tools { display: grid; grid-template-columns: repeat(3, 1fr); gap: 0.35rem }
.amounts { display: grid; grid-template-columns: repeat(9, 1fr); gap: 2px }

button {
  display: flex;
  align-items: center;
  justify-content: center;
  min-width: 0;
  padding: 0.35rem 0;
  border-radius: 0.5rem;
  background: var(--secondary);
  font-size: 0.8rem;
}

button:hover:enabled { background: var(--accent) }
button:disabled { opacity: 0.4 }
button[aria-pressed="true"]:enabled { background: var(--selected); box-shadow: inset 0 0 0 2px var(--primary-text); font-weight: 600 }

.tool { flex-direction: column; gap: 0.15rem; padding: 0.45rem 0 }
.tool :global(svg) { width: 1.3rem; height: 1.3rem; color: var(--tint, inherit) }
.tool-inspect { grid-column: 1 / -1; flex-direction: row; gap: 0.4rem }
.tool-reward { --tint: var(--success) }
.tool-penalty { --tint: var(--destructive) }
.tool-ice { --tint: light-dark(#1a86ad, #7fd0ee) }
