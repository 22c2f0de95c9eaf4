#!/usr/bin/env node
// A browser jumps to the option that starts with what's typed at a list. In the table, that mustn't
// happen. A page test has no such jump, and no list that opens.
import assert from "node:assert";
import { expectSoon, run, send, withPage } from "./chromium.mjs";

// This runs in the page.
function leaveListsToTheBrowser() {
  const sheet = new CSSStyleSheet();
  sheet.replaceSync("select, select::picker(select) { appearance: none !important }");
  document.adoptedStyleSheets = [sheet];
}

async function press(event) {
  for (const type of ["keyDown", "keyUp"]) await send("Input.dispatchKeyEvent", { type, ...event });
}

const typed = (text, code, more = {}) => ({ key: text, text, code, ...more });
const [alt, ctrl, shift] = [1, 2, 8];
const space = typed(" ", "Space", { windowsVirtualKeyCode: 32 });
const enter = { key: "Enter", text: "\r", windowsVirtualKeyCode: 13 };
const escape = { key: "Escape", windowsVirtualKeyCode: 27 };
const up = { key: "ArrowUp", windowsVirtualKeyCode: 38 };

const pull = `document.querySelector("[aria-label='Pedal A on string 4']")`;
const tuning = `document.querySelector("[aria-label='Tuning of string 4']")`;

async function goTo(list, isOpen) {
  await run(`${list}.focus()`);
  if (isOpen) await press(space);
  await expectSoon(`${list} to be ${isOpen ? "open" : "closed"}`, `${list}.matches(":open") === ${isOpen}`);
}

async function tryTypingPlusTwo(isOpen) {
  for (const plus of [typed("+", "Equal", { modifiers: shift }), typed("+", "NumpadAdd", { location: 3 })]) {
    await press(typed("x", "KeyX"));
    await goTo(pull, isOpen);
    for (const key of [plus, typed("2", "Digit2"), enter, escape]) await press(key);
    await expectSoon("just string 2 to ring", `[...document.querySelectorAll(".wire.ringing")].map((it) => it.matches(".string-2")).join() === "true"`);
    assert.deepEqual(await run(`[${pull}.value, localStorage.tables ?? "unsaved"]`), ["0", "unsaved"]);
  }
}

// Every character that an option starts with is among these. Each is typed on a key that plays
// nothing, as some layout may have it: plainly, with Shift or AltGr, by a key that's held, and with
// no press of its own, as after an accent's key.
const ascii = Array.from({ length: 94 }, (_, i) => String.fromCharCode(33 + i));
const characters = [...ascii, ..."−·♯♭éф"];
const manners = [{}, { modifiers: shift }, { modifiers: ctrl | alt }, { autoRepeat: true }, { type: "char" }];

// A list joins what's typed within a second into one word, so each key says that it came later.
let seconds = Date.now() / 1000;
const later = () => ({ timestamp: (seconds += 2) });

async function tryEveryCharacter(list, isOpen) {
  // An open list's highlight is the option that has the focus.
  const state = `JSON.stringify([${list}.value, document.activeElement.value, localStorage.tables])`;
  await goTo(list, isOpen);
  const before = await run(state);
  for (const character of characters) {
    for (const manner of manners) {
      await send("Input.dispatchKeyEvent", { type: "keyDown", ...typed(character, "IntlBackslash", manner), ...later() });
      assert.equal(await run(state), before, `${character} with ${JSON.stringify(manner)} moved ${list}`);
    }
  }
  await press(escape);
}

async function tryTyping(isOpen) {
  for (const list of [pull, tuning]) await tryEveryCharacter(list, isOpen);
  await tryTypingPlusTwo(isOpen);
}

async function tryChoosingWithTheArrows() {
  await goTo(pull, true);
  for (const key of [up, up, enter]) await press(key);
  await expectSoon("a pull of +2", `${pull}.value === "2"`);
  await run(`window.isOld = true`);
  await send("Page.reload");
  await expectSoon("+2 after a reload", `!window.isOld && ${pull}.value === "2"`);
}

await withPage(async () => {
  for (const isOpen of [true, false]) await tryTyping(isOpen);
  await run(`(${leaveListsToTheBrowser})()`);
  await tryTyping(false);
  await run(`document.adoptedStyleSheets = []`);
  await tryChoosingWithTheArrows();
});
