.sky {
  display: grid;
  grid-template: minmax(0, 1fr) / minmax(0, 1fr) clamp(124px, 24%, 220px);
  align-items: center;
  width: 100%;
  min-height: 186px;
  aspect-ratio: 5;
  contain: size;
  overflow: hidden;
  border: 1px solid var(--edge);
  border-radius: 12px;
  background:
    url(/dusk.svg) left bottom / cover,
    linear-gradient(#15142e, #33214a 42%, #6c3353 70%, #d0713f 88%);
}

.welcome { margin: 0; padding: 0 0 28px 12%; color: var(--cream); font: italic clamp(1.05rem, 2vw, 1.45rem) / 1.5 var(--font-heading); text-align: center; text-wrap: balance }
.welcome kbd { padding: 2px 8px; background: var(--cream); color: var(--ink); font: 700 1rem var(--font-sans) }

.trail { position: relative; height: 100%; padding-block: 32px 42px }
svg { display: block; width: 100%; height: 100%; overflow: visible }

path {
  fill: none;
  stroke: var(--string);
  stroke-width: 2.5px;
  stroke-linecap: round;
  stroke-linejoin: round;
  vector-effect: non-scaling-stroke;
}

.span {
  position: absolute;
  bottom: 2px;
  overflow: hidden;
  padding-left: 4px;
  border-left: 1px solid #ffcf8288;
  color: var(--lamp);
  font: 700 clamp(0.7rem, 1.2vw, 0.95rem) / 18px var(--font-heading);
  text-overflow: ellipsis;
  white-space: nowrap;
}

@media (width < 700px) {
  .sky { min-height: 150px }
}
