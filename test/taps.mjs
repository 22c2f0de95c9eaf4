#!/usr/bin/env node
// A tap on the finder never falls through to something else, and a touch that only stops the page
// from scrolling chooses nothing. A page test can't see stray clicks, or keep a page scrolling.
import { setTimeout as sleep } from "node:timers/promises";
import { areDown, expectSoon, resize, run, send, withPage } from "./chromium.mjs";
import { fingerDown, fingerUp, flip, keyDown, reveal } from "./hands.mjs";

// Each tap says when it happened, so that a slow machine can't part two of them.
async function timedTap(place, timestamp, whileDown = "") {
  await fingerDown(place, timestamp);
  await run(whileDown);
  await fingerUp(timestamp + 0.05);
  await sleep(700);
}

const now = () => Date.now() / 1000;
const lists = (count) => `document.querySelectorAll(".route").length === ${count}`;

// The shorter list brings the song under the finger.
async function tryADoubleTapThatShortensTheList() {
  await timedTap(await reveal(".finder > button"), now());
  await expectSoon("the whole list", lists(10));
  await run(`window.clicks = 0; addEventListener("mousedown", () => clicks++, true)`);
  const [place, start] = [await reveal(".finder > button"), now()];
  await timedTap(place, start);
  await expectSoon("the song to be there", `document.elementFromPoint(${place.x}, ${place.y}).closest(".song") !== null`);
  await timedTap(place, start + 0.2);
  await expectSoon("the short list, and no click on the song", `${lists(5)} && clicks === 0`);
}

// A real fling may be over before the finger lands, so this sends the touchstart that one causes.
async function tryStoppingAScroll() {
  const place = await reveal(".route");
  const stopScroll = `{
    const target = document.querySelector(".route");
    const touches = [new Touch({ identifier: 0, target })];
    target.dispatchEvent(new TouchEvent("touchstart", { bubbles: true, cancelable: false, touches }));
    addEventListener("touchend", (event) => event.preventDefault(), { once: true, passive: false });
  }`;
  await timedTap(place, now(), stopScroll);
  await expectSoon("no suggestion to be followed", areDown(""));
  await timedTap(place, now());
  await expectSoon("the next tap to follow one", areDown("AB"));
}

// The page usually cancels a tap's click as the touch ends, so this keeps that event from it.
async function tryTapsOnTheSwitchWithTheirClicks() {
  const letTheClickCome = `addEventListener("touchend", (event) => event.stopPropagation(), { once: true, capture: true })`;
  for (const [part, isOn] of [[".one-player input", true], [".one-player", false]]) {
    await timedTap(await reveal(part), now(), letTheClickCome);
    const isShown = `document.querySelector(".one-player input").checked === ${isOn}`;
    await expectSoon(`one flip from ${part}`, `${isShown} && localStorage.one_player === "${isOn}"`);
  }
}

await withPage(async () => {
  await resize(390, 600, { mobile: true });
  await send("Emulation.setTouchEmulationEnabled", { enabled: true });
  await flip("Ring forever");
  await keyDown("z");
  await expectSoon("five suggestions", lists(5));
  await tryADoubleTapThatShortensTheList();
  await tryStoppingAScroll();
  await tryTapsOnTheSwitchWithTheirClicks();
});
