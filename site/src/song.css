.song { display: grid; grid-template-columns: minmax(0, 1fr); grid-column: 1 / -1; gap: 10px; outline: none }
.song p { margin: 0 }
.grip-choice { --gap: 8px }

textarea { width: 100%; min-height: 2lh; max-height: 12lh; font-size: 1.05rem }

.mistake { display: block; max-height: 8lh; overflow-y: auto; overflow-wrap: anywhere }
.movement b { color: var(--lamp) }

/* The columns wrap, as printed tab does, so a long song never scrolls sideways. */
.tablature {
  --line: 1.05rem;
  --heading: 1.7rem;
  position: relative;
  display: grid;
  grid-template-columns: repeat(auto-fill, minmax(4.25rem, 1fr));
  row-gap: 14px;
  margin: 0;
  padding: 0 0 0 1.4rem;
  list-style: none;
}

li { margin: 0 }

/* Every column draws the strings' numbers at the left edge, where those of one row coincide. */
li::before {
  content: "1\A 2\A 3\A 4\A 5\A 6\A 7\A 8\A 9\A 10" / "";
  position: absolute;
  left: 0;
  width: 1rem;
  margin-top: var(--heading);
  background: var(--panel);
  color: var(--muted-foreground);
  font-size: 0.7rem;
  line-height: var(--line);
  text-align: end;
  white-space: pre;
}

.column {
  --paper: var(--panel);
  position: relative;
  display: grid;
  grid-template: var(--heading) repeat(10, var(--line)) / minmax(0, 1fr);
  align-items: stretch;
  gap: 0;
  width: 100%;
  padding: 0 0 4px;
  border-radius: 6px;
  background: var(--paper);
  text-align: center;
  cursor: pointer;
}

.column:focus-visible { z-index: 1 }
@media (hover: hover) { .column:hover { --paper: #3a2c23 } }
.column[aria-current="true"] { --paper: #4a3620; box-shadow: inset 0 0 0 2px var(--lamp) }

.name { color: var(--cream); font-size: 0.9rem; line-height: var(--heading); white-space: nowrap }

.line {
  display: flex;
  justify-content: center;
  background: linear-gradient(#6b564b, #6b564b) center / 100% 1px no-repeat;
  font-size: 0.85rem;
  font-weight: 700;
  line-height: var(--line);
}

.line span { padding-inline: 3px; border-radius: 4px; background: var(--paper); color: var(--string) }

.unmade {
  position: absolute;
  inset: 40% 6px auto;
  padding: 3px 0;
  border: 1px dashed var(--muted-foreground);
  border-radius: 4px;
  background: var(--paper);
  color: var(--muted-foreground);
  font-size: 0.72rem;
  line-height: 1.2;
  white-space: normal;
}

@media (forced-colors: active) {
  .column[aria-current="true"] { forced-color-adjust: auto; outline: 3px solid Highlight; outline-offset: -3px; color: ButtonText }
  .line { position: relative }
  .line::before { content: ""; position: absolute; inset: 50% 0 auto; border-top: 1px solid }
  .line span { position: relative }
}
