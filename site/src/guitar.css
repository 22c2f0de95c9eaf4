.guitar {
  --row: 21px;
  --labels: 98px;
  --top: 32px;
  position: relative;
  display: grid;
  grid-template-columns: 42px 1fr calc(var(--labels) + 52px);
  padding: var(--top) 0 30px;
  border-inline: 7px solid #b9bec5;
  border-radius: 8px;
  background:
    linear-gradient(105deg, transparent 20%, #fff1 32%, transparent 45%),
    linear-gradient(#5d1512, #96291c 20%, #832117 75%, #470f0d);
  box-shadow: 0 10px 24px #0009, inset 0 1px #fff4;
  user-select: none;
}

.keyhead, .picking, .wires { display: grid; grid-auto-rows: var(--row); align-items: center }

.keyhead { padding-left: 9px; color: #f3d9c0; font-size: 0.72rem }

.wires {
  position: absolute;
  z-index: 1;
  inset: var(--top) var(--labels) auto 32px;
  pointer-events: none;
}

.wire {
  height: calc(0.8px + var(--gauge) * 0.22px);
  background: #a9a49b;
  box-shadow: 0 2px 2px #000a;
}

.wire.ringing {
  background: var(--string);
  box-shadow: 0 0 calc(2px + var(--life) * 8px) calc(var(--life) * 1px) var(--string);
}

@media (prefers-reduced-motion: no-preference) {
  .wire.ringing { animation: shiver 0.06s linear infinite alternate }
}

@keyframes shiver {
  from { translate: 0 calc(var(--life) * -0.7px) }
  to { translate: 0 calc(var(--life) * 0.7px) }
}

.picking { position: relative; touch-action: none }

/* The pickup. */
.picking::before {
  content: "";
  position: absolute;
  inset: -6px auto -6px 15px;
  width: 24px;
  border-radius: 12px;
  background: radial-gradient(circle, #6f747b 3px, transparent 4px) 0 6px / 100% var(--row), #efe2c4;
  box-shadow: 2px 3px 6px #0008;
}

.pick {
  position: relative;
  display: grid;
  grid-template-columns: 22px 32px 1fr;
  align-items: center;
  gap: 4px;
  height: var(--row);
  min-height: 0;
  padding: 0 4px 0 calc(100% - var(--labels) + 4px);
  border-radius: 0;
  background: linear-gradient(#17100e, #17100e) right / var(--labels) no-repeat;
  font-size: 0.8rem;
  line-height: 1;
  text-align: center;
  cursor: pointer;
  touch-action: none;
}

.pick kbd { padding: 2px 0; font-size: 0.72rem; line-height: 1 }
.pick:hover kbd, .pick:has(.note) kbd { background: var(--string); color: var(--ink) }
.note { color: var(--string) }
.bend { grid-column: 3; padding: 2px 0; border-radius: 8px; background: var(--bend); color: var(--ink); font-size: 0.72rem; font-weight: 700 }

@media (width < 700px) {
  .guitar { --row: 25px; --labels: 84px; grid-template-columns: 6px 1fr calc(var(--labels) + 6px); border-inline-width: 3px }
  .keyhead span, .picking::before { display: none }
  .wires { left: 0 }
  .pick { grid-template-columns: 20px 24px 1fr; gap: 2px }
}

/* A ringing string is thicker too, since a theme's highlight may be close to its text's color. */
@media (forced-colors: active) {
  .wire { background: CanvasText }
  .wire.ringing { height: 8px; background: Highlight }
}
