#!/usr/bin/env node
// Where the browser draws the table's lists, the page hears no key while one is open. So opening
// one lifts the pedals that keys are holding. A page test can't open such a list.
import { areDown, expectSoon, key, send, withPage } from "./chromium.mjs";

const run = async (expression) => (await send("Runtime.evaluate", { expression, returnByValue: true })).result.value;

// These two run in the page.
function leaveListsToTheBrowser() {
  const sheet = new CSSStyleSheet();
  sheet.replaceSync("select, select::picker(select) { appearance: none !important }");
  document.adoptedStyleSheets = [sheet];
}

function reveal(selector) {
  const control = document.querySelector(selector);
  control.scrollIntoView({ block: "center", behavior: "instant" });
  control.focus();
  const { x, y, width, height } = control.getBoundingClientRect();
  return { x: x + width / 2, y: y + height / 2 };
}

async function click(place, button = "left") {
  for (const type of ["mousePressed", "mouseReleased"]) {
    await send("Input.dispatchMouseEvent", { type, ...place, button, clickCount: 1 });
  }
}

async function press(key, windowsVirtualKeyCode, more = {}) {
  for (const type of ["keyDown", "keyUp"]) await send("Input.dispatchKeyEvent", { type, key, windowsVirtualKeyCode, ...more });
}

const list = "[aria-label='Pedal A on string 5']";
const isOpen = `document.querySelector("select:open") !== null`;

await withPage(async () => {
  await run(`(${leaveListsToTheBrowser})()`);
  await run(`document.querySelector("[aria-label='Pedal B']").click()`);
  for (const open of [click, () => press(" ", 32, { text: " " })]) {
    const place = await run(`(${reveal})("${list}")`);
    await key("keyDown", "a", "KeyA");
    await expectSoon("A to join B", areDown("AB"));
    await open(place);
    await expectSoon("the list to open", isOpen);
    await key("keyUp", "a", "KeyA");
    await press("Escape", 27);
    await expectSoon("the list to close", `!(${isOpen})`);
    await expectSoon("only B to be down", areDown("B"));
    await expectSoon("the table to be unchanged", `document.querySelector("${list}").value === "2" && localStorage.tables === undefined`);
  }
});
