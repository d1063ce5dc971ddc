.bars { display: grid; grid-template-columns: repeat(20, minmax(0, 1fr)); gap: 2px }

button {
  display: flex;
  flex-direction: column;
  align-items: center;
  justify-content: end;
  gap: 1px;
  min-width: 0;
  height: 6rem;
  padding: 0;
  font-size: 0.65rem;
  color: var(--muted-foreground);
  white-space: nowrap;
}

.bar { width: 100%; border-radius: 3px 3px 0 0; background: var(--highlight-edge); opacity: 0.55; transition: height 0.15s }
.tick { height: 1rem; font-size: 0.72rem; color: var(--foreground) }
button:hover .bar { opacity: 1 }
[aria-pressed="true"] .bar { background: var(--foreground); opacity: 1 }

/* “100%” is wider than a bar, so it reads upward. */
.percents button { height: 7rem }
.percents .count { writing-mode: vertical-rl; rotate: 180deg; line-height: 1 }
