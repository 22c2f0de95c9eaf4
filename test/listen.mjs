#!/usr/bin/env node
// Plays the built page in Chromium, and listens to what it sends to the speakers.
// Page tests can't hear, so this is what covers the way from a key to the audio thread.
import { eavesdrop, expectSoon, key, send, withPage } from "./chromium.mjs";

// This runs in the page.
function choose(selector, value) {
  const field = document.querySelector(selector);
  field.value = value;
  for (const type of ["input", "change"]) field.dispatchEvent(new Event(type, { bubbles: true }));
}

await withPage(async () => {
  await send("Runtime.evaluate", { expression: `(${eavesdrop})()` });

  await key("keyDown", "4", "Digit4");
  await key("keyDown", "5", "Digit5");
  await expectSoon("G and D", "hears(392) && hears(293.7) && !hears(329.6)");
  await key("keyDown", "a", "KeyA");
  await expectSoon("pedal A to raise D to E", "hears(392) && hears(329.6) && !hears(293.7)");
  await key("keyUp", "a", "KeyA");
  await expectSoon("D to come back", "hears(392) && hears(293.7) && !hears(329.6)");
  await key("keyDown", "x", "KeyX");
  await expectSoon("silence", "!hears(392) && !hears(293.7)");

  await key("keyDown", "4", "Digit4");
  await send("Input.dispatchKeyEvent", { type: "rawKeyDown", key: "ArrowRight", code: "ArrowRight" });
  await expectSoon("the bar to raise G to G♯", "hears(415.3) && !hears(392)");
  await send("Runtime.evaluate", { expression: `(${choose})("[aria-label='Pedal A on string 4']", "3")` });
  await key("keyDown", "a", "KeyA");
  await expectSoon("the edited pedal to raise G♯ to B", "hears(493.9) && !hears(415.3)");

  // Vibrato spreads B's fourth harmonic to each side.
  const toggleVibrato = { expression: `document.querySelectorAll("[role=switch]")[1].click()` };
  await key("keyDown", "4", "Digit4");
  await send("Runtime.evaluate", toggleVibrato);
  await expectSoon("a steady tone", "hears(493.9) && level(1986) < level(1975.5) - 35");
  await send("Runtime.evaluate", toggleVibrato);
  await expectSoon("vibrato", "hears(493.9) && level(1986) > level(1975.5) - 15");

  await key("keyDown", "4", "Digit4");
  await send("Runtime.evaluate", { expression: `(${choose})(".volume input", "0")` });
  await expectSoon("the volume to silence B", "!hears(493.9)");
  await send("Runtime.evaluate", { expression: `(${choose})(".volume input", "100")` });
  await expectSoon("the volume to bring B back", "hears(493.9)");
});
