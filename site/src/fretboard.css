.fretboard {
  position: relative;
  border-radius: 3px;
  background: linear-gradient(#1b1717, #0d0b0b);
  box-shadow: 0 0 0 2px #d9c7a0;
  cursor: grab;
  touch-action: none;
}

.fretboard.held { cursor: grabbing }

.fret { position: absolute; inset-block: 0; width: 1px; background: #d9c7a055 }
.fret.marked { background: #d9c7a0aa }

.fret span {
  position: absolute;
  top: calc(100% + 11px);
  translate: -50%;
  color: #f3d9c0;
  font-size: 0.7rem;
  line-height: 1;
}

.fret.under-bar span { color: white; font-weight: 800; scale: 1.3 }

.inlay {
  position: absolute;
  top: 50%;
  translate: -50% -50%;
  color: #d9c7a077;
  font-size: clamp(0.55rem, 1.5vw, 1.25rem);
  font-variant-emoji: text;
}

.pin { position: absolute; bottom: calc(100% + 9px); translate: -50%; box-shadow: 0 0 0 1px var(--ink) }

.bar {
  position: absolute;
  z-index: 2;
  inset-block: -7px;
  width: clamp(13px, 1.8vw, 22px);
  translate: -50%;
  border-radius: 11px 11px 4px 4px;
  background: var(--chrome);
  box-shadow: 5px 5px 10px #000b;
  transition: left 0.14s ease-out;
}

.held .bar { transition-duration: 0.04s }

@media (width < 920px), (1080px <= width < 1260px) {
  .fret:not(.marked) span { display: none }
  .pin { width: 12px; border-radius: 6px; font-size: 0.62rem }
}

/* Forced colors take away shadows, and every background that isn't one of the theme's own colors. */
@media (forced-colors: active) {
  .fret, .fret.marked { background: CanvasText }
  .bar { outline: 2px solid Canvas; background: CanvasText }
}
