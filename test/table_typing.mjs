#!/usr/bin/env node
// A browser jumps to the option that starts with what's typed at a list. In the table, that mustn't
// happen. A page test has no such jump, and no list that opens.
import assert from "node:assert";
import { expectSoon, leaveListsToTheBrowser, reload, removeLastStyle, run, withPage } from "./chromium.mjs";
import { alt, ctrl, focus, keyDown, press, shift } from "./hands.mjs";

const pull = "[aria-label='Pedal A on string 4']";
const tuning = "[aria-label='Tuning of string 4']";
const valueOf = (list) => `document.querySelector("${list}").value`;

async function goTo(list, isOpen) {
  await focus(list);
  if (isOpen) await press(" ");
  await expectSoon(`${list} to be ${isOpen ? "open" : "closed"}`, `document.querySelector("${list}").matches(":open") === ${isOpen}`);
}

async function tryTypingPlusTwo(isOpen) {
  for (const plus of [{ code: "Equal", modifiers: shift }, { code: "NumpadAdd", location: 3 }]) {
    await press("x");
    await goTo(pull, isOpen);
    await press("+", plus);
    for (const key of ["2", "Enter", "Escape"]) await press(key);
    await expectSoon("just string 2 to ring", `[...document.querySelectorAll(".wire.ringing")].map((it) => it.matches(".string-2")).join() === "true"`);
    assert.deepEqual(await run(`[${valueOf(pull)}, localStorage.tables ?? "unsaved"]`), ["0", "unsaved"]);
  }
}

// Every character that an option starts with is among these. Each is typed on a key that plays
// nothing, as some layout may have it: plainly, with Shift or AltGr, by a key that's held, and with
// no press of its own, as after an accent's key.
const ascii = Array.from({ length: 94 }, (_, i) => String.fromCharCode(33 + i));
const characters = [...ascii, ..."−·♯♭éф"];
const manners = [{}, { modifiers: shift }, { modifiers: ctrl | alt }, { autoRepeat: true }, { type: "char" }];

// A list joins what's typed within a second into one word, so each key says that it came later.
let seconds = Date.now() / 1000;
const later = () => ({ timestamp: (seconds += 2) });

async function tryEveryCharacter(list, isOpen) {
  // An open list's highlight is the option that has the focus.
  const state = `JSON.stringify([${valueOf(list)}, document.activeElement.value, localStorage.tables])`;
  await goTo(list, isOpen);
  const before = await run(state);
  for (const character of characters) {
    for (const manner of manners) {
      await keyDown(character, { code: "IntlBackslash", ...manner, ...later() });
      assert.equal(await run(state), before, `${character} with ${JSON.stringify(manner)} moved ${list}`);
    }
  }
  await press("Escape");
}

async function tryTyping(isOpen) {
  for (const list of [pull, tuning]) await tryEveryCharacter(list, isOpen);
  await tryTypingPlusTwo(isOpen);
}

async function tryChoosingWithTheArrows() {
  await goTo(pull, true);
  for (const key of ["ArrowUp", "ArrowUp", "Enter"]) await press(key);
  await expectSoon("a pull of +2", `${valueOf(pull)} === "2"`);
  await reload();
  await expectSoon("+2 after a reload", `${valueOf(pull)} === "2"`);
}

await withPage(async () => {
  for (const isOpen of [true, false]) await tryTyping(isOpen);
  await leaveListsToTheBrowser();
  await tryTyping(false);
  await removeLastStyle();
  await tryChoosingWithTheArrows();
});
