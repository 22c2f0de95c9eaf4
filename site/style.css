@import "stet/look";

@palette { color: #f2b45a; gray: warm }

:root {
  --font-heading: "Iowan Old Style", "Palatino Linotype", Palatino, Georgia, "Liberation Serif", serif;
  --lamp: #ffcf82;
  --cream: #fbefd9;
  --ink: #21140e;
  --panel: #251b18;
  --edge: #46352d;
  --raise: #ffc56e;
  --lower: #8fd3ff;
  --chrome: linear-gradient(90deg, #70757c, #f7f9fb 28%, #b7bcc3 52%, #e6e9ec 72%, #5d6269);
}

/* The boards of the porch. */
body {
  min-height: 100dvh;
  background: repeating-linear-gradient(#18110f 0 70px, #130d0c 70px 72px);
}

.porch {
  display: grid;
  gap: 14px;
  max-width: 1400px;
  margin-inline: auto;
  background: none;
  padding: 14px clamp(10px, 2vw, 24px) 48px;
}

.porch > *, .stage > * { min-width: 0 }

.masthead {
  display: flex;
  flex-wrap: wrap;
  align-items: center;
  gap: 10px 14px;
}

.masthead hgroup { margin-inline-end: auto }
.masthead h1 { color: var(--lamp); font-size: 1.9rem; font-style: italic; line-height: 1.1 }

.play { min-width: 10.5em }

@media (width < 700px) {
  .masthead { column-gap: 6px }
  .masthead button { padding-inline: 7px; font-size: 0.78rem }
  .play { flex: 1 0 auto; min-width: 0 }
}

.stage { display: grid; gap: 12px; align-content: start }

@media (width >= 1080px) {
  .porch { grid-template-columns: 1fr 330px }
  .masthead { grid-column: 1 / -1 }
}

.panel { padding: 14px; border: 1px solid var(--edge); border-radius: 12px; background: var(--panel) }
.panel h2 { margin: 0; font-size: 1.3rem; line-height: 1.2 }

/* A suggestion's number, both in the list and over its fret. */
.rank {
  width: 20px;
  border-radius: 50%;
  background: var(--lamp);
  color: var(--ink);
  font-size: 0.72rem;
  font-weight: 700;
  line-height: 20px;
  text-align: center;
}

.knobs { --gap: 10px 24px; justify-content: center }
.knobs label { align-self: center; margin: 0 }
.volume { display: flex; align-items: center; gap: 10px }

.legend { margin: 0; color: var(--muted-foreground); font-size: 0.8rem; text-align: center }
.legend span { margin-inline: 12px; white-space: nowrap }

.raised { --bend: var(--raise) }
.lowered { --bend: var(--lower) }

/* A string has the same color wherever it's drawn. */
.string-1 { --string: #ff9fb5 }
.string-2 { --string: #ff9d80 }
.string-3 { --string: #ffd166 }
.string-4 { --string: #fff3d6 }
.string-5 { --string: #8fe8c4 }
.string-6 { --string: #7fd4ff }
.string-7 { --string: #c5e878 }
.string-8 { --string: #c9b1ff }
.string-9 { --string: #9db4ff }
.string-10 { --string: #f7a8f0 }
