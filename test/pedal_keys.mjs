#!/usr/bin/env node
// Letting go of a pedal's key lifts the pedal. A page test can't change the keyboard's layout.
import { areDown, expectSoon, key, send, withPage } from "./chromium.mjs";

// This runs in the page.
function reveal(selector) {
  const control = document.querySelector(selector);
  control.scrollIntoView({ block: "center", behavior: "instant" });
  const { x, y, width, height } = control.getBoundingClientRect();
  return { x: x + width / 2, y: y + height / 2 };
}

async function click(selector) {
  const { result } = await send("Runtime.evaluate", { expression: `(${reveal})("${selector}")`, returnByValue: true });
  for (const type of ["mousePressed", "mouseReleased"]) {
    await send("Input.dispatchMouseEvent", { type, ...result.value, button: "left", clickCount: 1 });
  }
}

await withPage(async () => {
  await key("keyDown", "a", "KeyA");
  await expectSoon("pedal A to go down", areDown("A"));
  await click("[aria-label='Pedal A on string 5']");
  await expectSoon("its list to open", `document.querySelector("select:open") !== null`);
  await key("keyUp", "a", "KeyA");
  await expectSoon("pedal A to lift while the list is open", areDown(""));

  // On a French Mac, A is where Q would be, and types æ once Option is down.
  await key("keyDown", "a", "KeyQ");
  await expectSoon("pedal A to go down", areDown("A"));
  await key("keyUp", "æ", "KeyQ");
  await expectSoon("pedal A to lift with Option down", areDown(""));
});
