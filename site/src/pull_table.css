.workbench { display: grid; grid-template-columns: minmax(0, 1fr); grid-column: 1 / -1; gap: 10px }
.workbench :global(:is(td, th)) { height: auto; padding: 3px 4px; text-align: center }
.workbench :global(tr) { --row-background: var(--panel) }

b { display: inline-block; width: 26px; border-radius: 4px; background: var(--string); color: var(--ink) }

select {
  width: 100%;
  min-width: 54px;
  min-height: 28px;
  padding: 0;
  border-color: transparent;
  background: #ffffff0b;
  box-shadow: none;
  justify-content: center;
  text-align: center;
  text-align-last: center;
  appearance: none;
  cursor: pointer;
}

select:hover { border-color: var(--lamp) }
select:is(.raised, .lowered) { background: color-mix(in srgb, var(--bend) 20%, transparent); color: var(--bend); font-weight: 700 }
select.pulling { background: var(--bend); color: var(--ink) }
option { background: var(--panel); color: var(--cream) }

/* The browser's own list keeps the keys while it's open. This one is in the page, so they play on. */
@supports (appearance: base-select) {
  select, select::picker(select) { appearance: base-select }
  select { align-items: center }
  select::picker-icon { display: none }
  select::picker(select) { border-color: var(--lamp); border-radius: 6px }

  /* The outline shows only in forced colors, which take the background away. */
  option:is(:hover, :focus) { outline: 2px solid transparent; outline-offset: -2px; background: var(--lamp); color: var(--ink) }
  @media (pointer: coarse) { option { min-height: 40px } }
}
