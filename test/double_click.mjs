#!/usr/bin/env node
// A slow double click on a suggestion counts once. A page test's double click takes no time, so
// nothing can happen between its halves.
import { setTimeout as sleep } from "node:timers/promises";
import { areDown, expectSoon, resize, withPage } from "./chromium.mjs";
import { click, flip, keyDown, middleOf } from "./hands.mjs";

const longerThanAnySlideMs = 1200;

const isAt = (fret) => `document.querySelector(".position").textContent === "Fret ${fret}"`;

async function clickAndWait({ row, clickCount }) {
  await click(await middleOf(`li:nth-child(${row}) .route`), { clickCount });
  await sleep(longerThanAnySlideMs);
}

await withPage(async () => {
  await resize(1280, 900);

  // The strings mustn't die away on a slow machine.
  await flip("Ring forever");
  await keyDown("z");
  await expectSoon("five suggestions", `document.querySelectorAll(".route").length === 5`);

  // The first route stays where it is, so only the page's own guard stops this second half.
  await clickAndWait({ row: 1, clickCount: 1 });
  await keyDown("d");
  await clickAndWait({ row: 1, clickCount: 2 });
  await expectSoon("the second half to leave lever D down", areDown("ABD"));

  // Another route takes the last one's place as the bar slides.
  await clickAndWait({ row: 5, clickCount: 1 });
  await expectSoon("the first half to be followed", isAt(11));
  await clickAndWait({ row: 5, clickCount: 2 });
  await expectSoon("the second half to be ignored", isAt(11));
  await clickAndWait({ row: 5, clickCount: 1 });
  await expectSoon("a new click there to follow the other route", isAt(16));
});
