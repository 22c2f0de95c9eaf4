#!/usr/bin/env node
// Letting go of a pedal's key lifts that pedal, whatever has happened since it went down.
// A page test can't change the keyboard's layout.
import { areDown, expectSoon, withPage } from "./chromium.mjs";
import { click, focus, keyDown, keyUp, press, reveal } from "./hands.mjs";

// There's one of each kind of control here, apart from those that set the pedals themselves.
const controls = [
  ".fretboard", ".pick", ".grips button", ".choices button", "[role=switch]", "[type=range]",
  "[aria-label='Tuning of string 5']", "[aria-label='Pedal A on string 5']",
];

async function hold(letter, typed = letter, code = `Key${letter}`) {
  await keyDown(typed, { code });
  await expectSoon(`${typed} on ${code} to press ${letter}`, areDown(letter));
}

async function tryEachControl() {
  for (const selector of controls) {
    for (const use of [click, () => press(" ")]) {
      const place = await reveal(selector);
      await focus(selector);
      await hold("A");
      await use(place);
      await expectSoon(`any list on ${selector} to open`, `document.querySelector("${selector}").matches(":open, :not(select)")`);
      await expectSoon(`A to stay down on ${selector}`, areDown("A"));
      await keyUp("a");
      await expectSoon(`A to lift on ${selector}`, areDown(""));
      await press("Escape");
    }
  }
}

// A and B are notes in this list too, and mustn't choose one.
async function tryPlayingOverAList() {
  const selector = "[aria-label='Tuning of string 4']";
  await reveal(selector);
  await focus(selector);
  await press(" ");
  await hold("B");
  await press("ArrowDown");
  await press("Enter");
  await expectSoon("string 4 to go from E to D♯", `document.querySelectorAll(".keyhead span")[3].textContent === "D♯"`);
  await keyUp("b");
  await expectSoon("B to lift after an edit", areDown(""));
}

// A modifier, or a change of layout, changes what a key types while it's held.
async function tryEachLayout() {
  for (const letter of "ABCDEFGV") {
    for (const [typed, code] of [[letter, `Key${letter}`], [letter, "KeyQ"], [letter, "Period"], ["ф", `Key${letter}`]]) {
      for (const typedLater of [letter.toLowerCase(), "æ", "j", "@"]) {
        await hold(letter, typed, code);
        await keyUp(letter, { code: "KeyM" });
        await expectSoon(`another key to leave ${letter} down`, areDown(letter));
        await keyUp(typedLater, { code });
        await expectSoon(`${letter} to lift when ${code} comes up as ${typedLater}`, areDown(""));
      }
    }
  }
}

// The browser's menu takes the keyboard, so the page would never hear the key come up.
async function tryTheContextMenu() {
  await hold("A");
  await click({ x: 2, y: 2 }, { button: "right" });
  await expectSoon("A to lift for the context menu", areDown(""));
}

await withPage(async () => {
  await tryEachControl();
  await tryPlayingOverAList();
  await tryEachLayout();
  await tryTheContextMenu();
});
