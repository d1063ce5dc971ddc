/* A square is as large as the window's height allows, within reason. */
.board {
  --square: clamp(2.75rem, (100dvh - 21rem) / var(--rows), 7rem);
  width: min(100%, var(--square) * var(--columns) + 2.5rem);
  margin-inline: auto;
  padding: 1.5rem 1.25rem 0.25rem;
}

svg { display: block; width: 100%; overflow: visible; user-select: none; border-radius: 8px; outline-offset: 4px }

/* The names lie outside the maze, where a press would count as one on the nearest square. */
text { font-size: 15px; fill: var(--muted-foreground); text-anchor: middle; dominant-baseline: central; pointer-events: none }
.thumbnail { aspect-ratio: 1 }
