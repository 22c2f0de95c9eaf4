#!/usr/bin/env node
// Where the browser draws the table's lists, the page hears no key while one is open. So opening
// one lifts the pedals that keys are holding. A page test can't open such a list.
import assert from "node:assert";
import { setTimeout as sleep } from "node:timers/promises";
import { areDown, expectSoon, key, run, send, withPage } from "./chromium.mjs";

// These two run in the page.
function leaveListsToTheBrowser() {
  const sheet = new CSSStyleSheet();
  sheet.replaceSync("select, select::picker(select) { appearance: none !important }");
  document.adoptedStyleSheets = [sheet];
}

function reveal(selector) {
  const control = document.querySelector(selector);
  control.scrollIntoView({ block: "center", behavior: "instant" });
  control.focus();
  const { x, y, width, height } = control.getBoundingClientRect();
  return { x: x + width / 2, y: y + height / 2 };
}

async function click(place, button = "left") {
  for (const type of ["mousePressed", "mouseReleased"]) {
    await send("Input.dispatchMouseEvent", { type, ...place, button, clickCount: 1 });
  }
}

async function press(key, windowsVirtualKeyCode, more = {}) {
  for (const type of ["keyDown", "keyUp"]) await send("Input.dispatchKeyEvent", { type, key, windowsVirtualKeyCode, ...more });
}

async function touch(...places) {
  for (const [i, place] of places.entries()) {
    await send("Input.dispatchTouchEvent", { type: i === 0 ? "touchStart" : "touchMove", touchPoints: [place] });
  }
  await send("Input.dispatchTouchEvent", { type: "touchEnd", touchPoints: [] });
}

const pull = "[aria-label='Pedal A on string 5']";
const tuning = "[aria-label='Tuning of string 5']";
const isOpen = `document.querySelector("select:open") !== null`;
const [alt, shift] = [1, 8];

// This doesn't say which of them open a list. The browser is asked.
const ways = {
  "a click": click,
  "a middle click": (place) => click(place, "middle"),
  "a tap": touch,
  "a swipe": (place) => touch(place, { ...place, x: place.x - 40 }, { ...place, x: place.x - 80 }),
};
const keys = [
  [" ", 32, " "], ["Enter", 13, "\r"], ["ArrowDown", 40], ["ArrowUp", 38], ["F2", 113], ["F4", 115],
  ["PageDown", 34], ["Home", 36], ["Tab", 9], ["Escape", 27], ["j", 74, "j"],
];
for (const [key, code, text] of keys) {
  ways[`"${key}"`] = () => press(key, code, { text });
  ways[`Shift and "${key}"`] = () => press(key, code, { text, modifiers: shift });
}
for (const [key, code] of [["ArrowDown", 40], ["ArrowUp", 38], ["PageDown", 34]]) {
  ways[`Alt and "${key}"`] = () => press(key, code, { modifiers: alt });
}

// Pedal B is latched throughout. Returns whether the list opened.
async function tryWith(list, way) {
  const place = await run(`(${reveal})("${list}")`);
  for (const letter of "AF") await key("keyDown", letter, `Key${letter}`);
  await expectSoon("A and F to join B", areDown("ABF"));
  await ways[way](place);
  await sleep(150);
  const hasOpened = await run(isOpen);
  await expectSoon(`${way} to lift the keys' pedals only if it opens ${list}`, `${areDown("B")} === (${isOpen})`);

  // V is the one pedal whose letter isn't a note, which the browser's list would jump to.
  await key("keyDown", "V", "KeyV");
  for (const letter of "AFV") await key("keyUp", letter, `Key${letter}`);
  await press("Escape", 27);
  await expectSoon(`only B to be down after ${way}`, `${areDown("B")} && !(${isOpen})`);
  return hasOpened;
}

await withPage(async () => {
  await run(`(${leaveListsToTheBrowser})()`);
  await run(`document.querySelector("[aria-label='Pedal B']").click()`);
  for (const list of [pull, tuning]) {
    for (const way of ["a click", `" "`]) assert(await tryWith(list, way), `${way} opens ${list}`);
  }
  await expectSoon("the table to be unchanged", `document.querySelector("${pull}").value === "2" && !localStorage.tables`);
  for (const way in ways) await tryWith(pull, way);
});
