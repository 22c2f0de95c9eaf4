#!/usr/bin/env node
// Forced colors, as in Windows' contrast themes, take away backgrounds and shadows. This looks at
// pictures of the page in them, which a page test can't.
import assert from "node:assert";
import { addStyle, expectSoon, reload, removeLastStyle, resize, run, send, withPage } from "./chromium.mjs";
import { activate, drag, flip, focus, keyDown, keyUp, press } from "./hands.mjs";

// These run in the page. A picture is the luminance of each pixel, as WCAG defines it.
async function keepPicture(name, png) {
  const image = await createImageBitmap(new Blob([Uint8Array.from(atob(png), (c) => c.charCodeAt(0))]));
  const pen = new OffscreenCanvas(image.width, image.height).getContext("2d");
  pen.drawImage(image, 0, 0);
  const { data } = pen.getImageData(0, 0, image.width, image.height);
  const linear = (v) => (v <= 10 ? v / 3294.6 : ((v / 255 + 0.055) / 1.055) ** 2.4);
  const at = (i) => 0.2126 * linear(data[i]) + 0.7152 * linear(data[i + 1]) + 0.0722 * linear(data[i + 2]);
  window[name] = ({ left, right, top, bottom }) => {
    const pixels = [];
    for (let y = Math.round(top); y < Math.round(bottom); y++) {
      for (let x = Math.round(left); x < Math.round(right); x++) pixels.push(at(4 * (y * image.width + x)));
    }
    return pixels;
  };
}

// Returns, for each element, how many of its pixels differ plainly between the two pictures, as a
// share of its length. So a line of one pixel that's all there gives 1.
function changes(selector) {
  return [...document.querySelectorAll(selector)].map((element) => {
    const box = element.getBoundingClientRect();
    const [one, other] = [before(box), after(box)];
    const changed = one.filter((light, i) => (Math.max(light, other[i]) + 0.05) / (Math.min(light, other[i]) + 0.05) >= 3);
    return changed.length / Math.max(box.width, box.height);
  });
}

function unreadableTexts(selector) {
  const faint = [];
  for (const element of document.querySelectorAll(`${selector}, ${selector} *`)) {
    for (const text of [...element.childNodes].filter((it) => it.nodeType === Node.TEXT_NODE && /\w/.test(it.data))) {
      const range = new Range();
      range.selectNode(text);
      const pixels = after(range.getBoundingClientRect()).sort((a, b) => a - b);
      if ((pixels.at(-1) + 0.05) / (pixels[0] + 0.05) < 4.5) faint.push(text.data);
    }
  }
  return faint;
}

async function takePicture(name) {
  const { data } = await send("Page.captureScreenshot", { optimizeForSpeed: true });
  await run(keepPicture, name, data);
}

// Returns the numbers, from 1, of the elements that look plainly different after a change.
async function changedBy(change, selector) {
  await takePicture("before");
  await change();
  await takePicture("after");
  const shares = await run(changes, selector);
  return shares.flatMap((share, i) => (share > 0.4 ? [i + 1] : []));
}

// Something shows if the picture changes without it.
async function expectToShow(selector, count) {
  const shown = await changedBy(() => addStyle(`${selector} { visibility: hidden }`), selector);
  await removeLastStyle();
  assert.equal(shown.length, count, `${shown.length} of ${count} ${selector} can be seen`);
}

const placeOfFret = (fret) =>
  run(`{ const { x, y } = document.querySelectorAll(".fret")[${fret}].getBoundingClientRect(); ({ x, y: y + 50 }) }`);

async function expectBarAt(fret) {
  const { x } = await placeOfFret(fret);
  await expectSoon(`the bar at fret ${fret}`, `{ const box = document.querySelector(".bar").getBoundingClientRect(); box.left < ${x} && ${x} < box.right }`);
  await expectToShow(".bar", 1);
}

async function tryTheNeck() {
  await expectBarAt(3);
  await expectToShow(".wire", 10);

  // The bar covers one.
  await expectToShow(".fret:not(.under-bar)", 24);
  assert.deepEqual(await changedBy(() => press("Q"), ".wire"), [3, 4, 5], "the strings that look ringing");
  assert.deepEqual(await changedBy(() => keyDown("A"), ".pedal"), [1], "the pedals that look down");
  assert.deepEqual(await run(unreadableTexts, ".pedal"), [], "the pedals' labels that can't be read");
  await keyUp("A");
  await drag(await placeOfFret(3), await placeOfFret(8));
  await expectBarAt(8);
}

// Whatever the page tells by a line or a fill has to show, with its words.
async function tryEverythingAtOnce() {
  const upTo = (count) => Array.from({ length: count }, (_, i) => i + 1);
  await press("X");
  assert.deepEqual(await changedBy(() => activate(".pick"), ".wire"), upTo(10), "the strings that look ringing");
  await expectToShow(".wire", 10);
  await expectToShow(".plate", 8);
  assert.deepEqual(await changedBy(() => activate(".pedal"), ".pedal"), upTo(8), "the pedals that look down");
  assert.deepEqual(await run(unreadableTexts, ":is(.guitar, .pedalboard)"), [], "the labels that can't be read");

  await run(`document.querySelector(".song").scrollIntoView()`);
  assert.equal((await changedBy(() => activate(".song .play"), ".column")).length, 1, "one column looks current");
  assert.deepEqual(await run(unreadableTexts, ".tablature"), [], "the marks that can't be read");
  await expectToShow(".line", 50);

  const list = "[aria-label='Tuning of string 1']";
  await focus(list);
  await keyDown(" ");
  await expectSoon("an open list", `document.querySelector("${list}").matches(":open")`);
  assert.deepEqual(await changedBy(() => keyDown("ArrowUp"), "option:focus"), [1], "the option that looks highlighted");
}

await withPage(async () => {
  for (const [theme, width] of [["dark", 1300], ["light", 1300], ["dark", 390], ["light", 390]]) {
    const media = { "forced-colors": "active", "prefers-color-scheme": theme, "prefers-reduced-motion": "reduce" };
    await send("Emulation.setEmulatedMedia", { features: Object.entries(media).map(([name, value]) => ({ name, value })) });
    await resize(width, 1000);

    // The new page has to start at the top, where the neck is.
    await run(`history.scrollRestoration = "manual"`);
    await reload();
    await addStyle("* { transition: none !important }");
    await flip("Ring forever");
    await tryTheNeck();
    await tryEverythingAtOnce();
  }
});
