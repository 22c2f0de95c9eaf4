/* The rods reach up across the gap to the guitar. */
.pedalboard {
  display: grid;
  grid-template-columns: repeat(8, minmax(0, 1fr)) 130px;
  gap: 4px;
  align-items: start;
  margin-top: -12px;
}

.pedal {
  display: grid;
  justify-content: stretch;
  justify-items: center;
  gap: 0;
  padding: 0 0 4px;
  background: none;
  cursor: pointer;
  touch-action: none;
  user-select: none;
}

.pedal::before { content: ""; width: 4px; height: 14px; background: var(--chrome) }

.plate {
  display: grid;
  place-items: center;
  width: min(56px, 90%);
  height: 54px;
  border-radius: 5px 5px 18px 18px;
  background: repeating-linear-gradient(transparent 0 5px, #0003 5px 7px), var(--chrome);
  box-shadow: 0 5px 0 #34373b, 0 8px 10px #0009;
  transform-origin: top;
  transition: transform 0.14s, box-shadow 0.14s;
}

.plate b {
  width: 24px;
  border-radius: 5px;
  background: var(--ink);
  color: var(--cream);
  line-height: 24px;
  text-align: center;
}

.lever .plate { width: 32px; border-radius: 4px 4px 16px 16px; background: var(--chrome) }

[aria-pressed="true"] .plate {
  --chrome: linear-gradient(90deg, #b9762a, #ffe9b8 30%, #f2b45a 60%, #a9681f);
  box-shadow: 0 0 22px #f2b45a99;
  transform: perspective(160px) rotateX(-28deg);
}

.lever[aria-pressed="true"] .plate { transform: rotate(-14deg) }

.title { padding-top: 9px; font-size: 0.8rem; white-space: nowrap }
[aria-pressed="true"] .title { color: var(--lamp) }

.pulls {
  display: flex;
  flex-wrap: wrap;
  justify-content: center;
  gap: 2px 5px;
  color: var(--muted-foreground);
  font-size: 0.7rem;
}

.pulls b { margin-right: 2px; padding-inline: 3px; border-radius: 3px; background: var(--string); color: var(--ink) }

.advice { display: grid; gap: 6px; padding-top: 16px; color: var(--muted-foreground); line-height: 1.25; text-align: center }

.grips { display: flex; flex-wrap: wrap; gap: 6px }
.grips button { flex: auto; gap: 8px }
.grips kbd { background: var(--ink); color: var(--cream) }
.grips small { color: var(--muted-foreground); font-weight: 400 }

@media (width < 920px), (1080px <= width < 1260px) {
  .grips small { display: none }
}

@media (width < 700px) {
  .pedalboard { grid-template-columns: repeat(8, minmax(0, 1fr)); gap: 2px }
  .title { font-size: 0.66rem }
  .advice { grid-column: 1 / -1; grid-template-columns: 1fr auto; align-items: center; padding: 0; text-align: start }
  .grips { gap: 4px }
  .grips button { padding-inline: 4px; font-size: 0.8rem }
  .grips kbd { display: none }
}

/* Stet's look lets a pressed button keep its own colors, and these can't be read on a light theme. */
@media (forced-colors: active) {
  .pedal[aria-pressed="true"] { forced-color-adjust: auto; color: ButtonText }
  .plate { border: 2px solid ButtonText }
  .pedal[aria-pressed="true"] .plate { background: Highlight }
}
