#!/usr/bin/env node
// Plays the built page in Chromium, and listens to what it sends to the speakers.
// Page tests can't hear, so this is what covers the way from a key to the audio thread.
import { eavesdrop, expectSoon, run, withPage } from "./chromium.mjs";
import { fill, flip, keyDown, keyUp } from "./hands.mjs";

await withPage(async () => {
  await run(eavesdrop);

  await keyDown("4");
  await keyDown("5");
  await expectSoon("G and D", "hears(392) && hears(293.7) && !hears(329.6)");
  await keyDown("a");
  await expectSoon("pedal A to raise D to E", "hears(392) && hears(329.6) && !hears(293.7)");
  await keyUp("a");
  await expectSoon("D to come back", "hears(392) && hears(293.7) && !hears(329.6)");
  await keyDown("x");
  await expectSoon("silence", "!hears(392) && !hears(293.7)");

  await keyDown("4");
  await keyDown("ArrowRight");
  await expectSoon("the bar to raise G to G♯", "hears(415.3) && !hears(392)");
  await fill("[aria-label='Pedal A on string 4']", "3");
  await keyDown("a");
  await expectSoon("the edited pedal to raise G♯ to B", "hears(493.9) && !hears(415.3)");

  // Vibrato spreads B's fourth harmonic to each side.
  await keyDown("4");
  await flip("Bar vibrato");
  await expectSoon("a steady tone", "hears(493.9) && level(1986) < level(1975.5) - 35");
  await flip("Bar vibrato");
  await expectSoon("vibrato", "hears(493.9) && level(1986) > level(1975.5) - 15");

  await keyDown("4");
  await fill(".volume input", "0");
  await expectSoon("the volume to silence B", "!hears(493.9)");
  await fill(".volume input", "100");
  await expectSoon("the volume to bring B back", "hears(493.9)");
});
