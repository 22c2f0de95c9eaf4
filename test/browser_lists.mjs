#!/usr/bin/env node
// Where the browser draws the table's lists, the page hears no key while one is open. So opening
// one lifts the pedals that keys are holding. A page test can't open such a list.
import assert from "node:assert";
import { setTimeout as sleep } from "node:timers/promises";
import { areDown, expectSoon, leaveListsToTheBrowser, run, withPage } from "./chromium.mjs";
import { activate, alt, click, focus, keyDown, keyUp, press, reveal, shift, swipe, tap } from "./hands.mjs";

const pull = "[aria-label='Pedal A on string 5']";
const tuning = "[aria-label='Tuning of string 5']";
const isOpen = `document.querySelector("select:open") !== null`;

// This doesn't say which of them open a list. The browser is asked.
const ways = {
  "a click": click,
  "a middle click": (place) => click(place, { button: "middle" }),
  "a tap": tap,
  "a swipe": (place) => swipe(place, { ...place, x: place.x - 40 }, { ...place, x: place.x - 80 }),
};
for (const key of [" ", "Enter", "ArrowDown", "ArrowUp", "F2", "F4", "PageDown", "Home", "Tab", "Escape", "j"]) {
  ways[`"${key}"`] = () => press(key);
  ways[`Shift and "${key}"`] = () => press(key, { modifiers: shift });
}
for (const key of ["ArrowDown", "ArrowUp", "PageDown"]) {
  ways[`Alt and "${key}"`] = () => press(key, { modifiers: alt });
}

// Pedal B is latched throughout. Returns whether the list opened.
async function tryWith(list, way) {
  const place = await reveal(list);
  await focus(list);
  for (const letter of "AF") await keyDown(letter);
  await expectSoon("A and F to join B", areDown("ABF"));
  await ways[way](place);
  await sleep(150);
  const hasOpened = await run(isOpen);
  await expectSoon(`${way} to lift the keys' pedals only if it opens ${list}`, `${areDown("B")} === (${isOpen})`);

  // V is the one pedal whose letter isn't a note, which the browser's list would jump to.
  await keyDown("V");
  for (const letter of "AFV") await keyUp(letter);
  await press("Escape");
  await expectSoon(`only B to be down after ${way}`, `${areDown("B")} && !(${isOpen})`);
  return hasOpened;
}

await withPage(async () => {
  await leaveListsToTheBrowser();
  await activate("[aria-label='Pedal B']");
  for (const list of [pull, tuning]) {
    for (const way of ["a click", `" "`]) assert(await tryWith(list, way), `${way} opens ${list}`);
  }
  await expectSoon("the table to be unchanged", `document.querySelector("${pull}").value === "2" && !localStorage.tables`);
  for (const way in ways) await tryWith(pull, way);
});
