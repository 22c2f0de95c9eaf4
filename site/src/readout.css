.readout { padding-inline: 10px; color: var(--cream); text-align: center; text-shadow: 0 1px 8px #1a0d24 }
.readout p { margin: 0 }
.symbol { font: 700 clamp(1.7rem, 4vw, 3.2rem) / 1.1 var(--font-heading); white-space: nowrap }
.words { font: italic clamp(0.85rem, 1.4vw, 1.1rem) / 1.25 var(--font-heading); text-wrap: balance }
.position { padding-top: 4px; font-size: 0.8rem; font-variant-numeric: tabular-nums }
