.help { width: min(54rem, 100vw - 2rem); max-width: none }
header { display: flex; align-items: center; justify-content: space-between }
h2 { margin: 0 }
h3 { margin: 0.9rem 0 0.3rem; font-size: 1rem }
p, ul { margin: 0 0 0.5rem; padding: 0; list-style: none }
.halves { display: flex; flex-wrap: wrap; gap: 0 2.5rem; font-size: 0.9rem }
.halves > :first-child { flex: 3 1 22rem }
.halves > :last-child { flex: 1 1 12rem }
