.slider { display: grid; grid-template-columns: 1fr auto; align-items: baseline }
label { font-weight: 400; font-size: inherit }
b { font-weight: 600; font-variant-numeric: tabular-nums }
input { grid-column: 1 / -1; width: 100%; min-width: 0; margin: 0 }
.pair { display: grid; grid-template-columns: 1fr 1fr; gap: 1rem }
