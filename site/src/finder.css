.finder { display: flex; flex-direction: column; gap: 10px; outline: none }
h2 em { color: var(--lamp) }

.choices { display: grid; grid-template-columns: repeat(6, minmax(0, 1fr)); gap: 3px }
.choices :global(button) { min-height: 32px; padding: 0; border-radius: 5px }
.kinds :global(button) { font-size: 0.76rem }
.choices :global([aria-pressed="true"]) { background: var(--lamp); color: var(--ink); font-weight: 700 }

/* The padding makes it as tall as a button for a finger. */
.one-player { align-self: start; margin: -6px 0; padding: 6px 0; user-select: none }

.summary { margin: 0; color: var(--muted-foreground); font-size: 0.85rem; line-height: 1.35 }

.summary.alone {
  flex: 1;
  align-content: center;
  padding: 28px 18px;
  border: 1px dashed var(--edge);
  border-radius: 8px;
  font: italic 1.1rem / 1.4 var(--font-heading);
  text-align: center;
}

ol { display: grid; gap: 4px; align-content: start; margin: -3px; padding: 3px; overflow-y: auto; list-style: none }
li { margin: 0 }

.route {
  display: grid;
  grid-template-columns: auto auto 1fr;
  align-items: center;
  gap: 0 10px;
  width: 100%;
  padding: 9px 10px;
  border-radius: 8px;
  background: #ffffff0b;
  text-align: start;
  white-space: normal;
  cursor: pointer;
}

.route:hover { background: #ffcf8226 }
.route .rank { grid-row: span 2 }
.steps { grid-column: span 2; color: var(--muted-foreground) }
.tones { display: flex; flex-wrap: wrap; justify-content: end; gap: 0 5px; font-size: 0.78rem; font-weight: 700 }
.tones span { color: var(--string) }

/* Beside the guitar, a long list scrolls so that it doesn't stretch the page. */
@media (width >= 1080px) {
  .finder { contain: size }
}

/* Above the song, it's one height for up to five suggestions, so the tab doesn't jump as it's heard. */
@media (width < 1080px) {
  .finder { min-height: 45rem }
  .finder:not(:has(li:nth-child(6))) { contain: size }
}
