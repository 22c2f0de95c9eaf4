#!/usr/bin/env node
// A slow double click on a suggestion counts once. A page test's double click takes no time, so
// nothing can happen between its halves.
import { setTimeout as sleep } from "node:timers/promises";
import { areDown, expectSoon, key, send, withPage } from "./chromium.mjs";

const longerThanAnySlideMs = 1200;

const isAt = (fret) => `document.querySelector(".position").textContent === "Fret ${fret}"`;

// This runs in the page.
function middleOf(row) {
  const { x, y, width, height } = document.querySelectorAll(".route")[row - 1].getBoundingClientRect();
  return { x: x + width / 2, y: y + height / 2 };
}

async function click({ row, clickCount }) {
  const { result } = await send("Runtime.evaluate", { expression: `(${middleOf})(${row})`, returnByValue: true });
  for (const type of ["mousePressed", "mouseReleased"]) {
    await send("Input.dispatchMouseEvent", { type, ...result.value, button: "left", clickCount });
  }
  await sleep(longerThanAnySlideMs);
}

await withPage(async () => {
  await send("Emulation.setDeviceMetricsOverride", { width: 1280, height: 900, deviceScaleFactor: 1, mobile: false });

  // The strings mustn't die away on a slow machine, so this turns on Ring forever.
  await send("Runtime.evaluate", { expression: `document.querySelector("[role=switch]").click()` });
  await key("keyDown", "z", "KeyZ");
  await expectSoon("five suggestions", `document.querySelectorAll(".route").length === 5`);

  // The first route stays where it is, so only the page's own guard stops this second half.
  await click({ row: 1, clickCount: 1 });
  await key("keyDown", "d", "KeyD");
  await click({ row: 1, clickCount: 2 });
  await expectSoon("the second half to leave lever D down", areDown("ABD"));

  // Another route takes the last one's place as the bar slides.
  await click({ row: 5, clickCount: 1 });
  await expectSoon("the first half to be followed", isAt(11));
  await click({ row: 5, clickCount: 2 });
  await expectSoon("the second half to be ignored", isAt(11));
  await click({ row: 5, clickCount: 1 });
  await expectSoon("a new click there to follow the other route", isAt(16));
});
