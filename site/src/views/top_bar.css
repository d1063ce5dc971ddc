header { display: flex; flex-wrap: wrap; align-items: center; justify-content: space-between; gap: 0.5rem 1rem }
h1 { margin: 0; font-family: Georgia, "Times New Roman", serif; font-size: 1.55rem }
p { margin: 0; font-size: 0.85rem; color: var(--muted-foreground) }
.row { --gap: 0.25rem }

.example { display: grid; padding-block: 0.2rem; text-align: start }
.example small { color: var(--muted-foreground) }

header :global([role="tab"]) { padding-inline: 0.8rem; font-size: 1.05rem; font-weight: 600 }
