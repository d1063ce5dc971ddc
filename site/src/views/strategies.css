.cards { display: grid; grid-template-columns: repeat(auto-fit, minmax(8.5rem, 1fr)); gap: 0.6rem; margin-top: 0.5rem }
.panel { grid-template-rows: auto 1fr; gap: 0.25rem; padding-block: 0.6rem; border-top: 3px solid var(--strategy); font-size: 0.82rem }
.score { font-size: 1.3rem; color: var(--strategy); font-variant-numeric: tabular-nums }
label { font-size: inherit }
.route { stroke: var(--strategy); stroke-linecap: round; opacity: 0.3 }

@media (max-width: 30rem) {
  .cards { grid-template-columns: 1fr }
  .panel { grid-template-columns: 1fr auto; align-items: center }
  h2, .muted { grid-column: 1 / -1 }
}
