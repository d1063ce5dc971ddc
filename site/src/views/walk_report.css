#fit { margin-top: 0.5rem }
.tally { display: grid; grid-template-columns: 7.5rem 1fr auto; align-items: center; gap: 0.6rem; font-variant-numeric: tabular-nums }
.track { height: 0.6rem; border-radius: 1rem; background: var(--secondary); overflow: hidden }
.track span { display: block; height: 100%; background: var(--strategy); transition: width 0.2s }
[role="img"] { display: inline-flex; font-size: 1rem; vertical-align: middle }
