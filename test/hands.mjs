// What a person can do to the page, for the scripts beside this file.
import { run, send } from "./chromium.mjs";

// A place is a point in the window. This finds one without scrolling, so other places stay good.
export const middleOf = (selector) =>
  run((selector) => {
    const { x, y, width, height } = document.querySelector(selector).getBoundingClientRect();
    return { x: x + width / 2, y: y + height / 2 };
  }, selector);

// Scrolls to a control, and returns its place.
export async function reveal(selector) {
  await run((selector) => document.querySelector(selector).scrollIntoView({ block: "center", behavior: "instant" }), selector);
  return middleOf(selector);
}

// The mouse. A `clickCount` of 2 makes a click the second half of a double click, however late it is.
const mouse = (type, place, more) => send("Input.dispatchMouseEvent", { type, ...place, button: "left", clickCount: 1, ...more });

export async function click(place, { button = "left", clickCount = 1 } = {}) {
  for (const type of ["mousePressed", "mouseReleased"]) await mouse(type, place, { button, clickCount });
}

export async function drag(from, to) {
  await mouse("mousePressed", from);
  await mouse("mouseMoved", to);
  await mouse("mouseReleased", to);
}

// One finger. A `timestamp` tells the page when it happened, in seconds, in place of the real time.
const touch = (type, touchPoints, timestamp) => send("Input.dispatchTouchEvent", { type, touchPoints, timestamp });

export const fingerDown = (place, timestamp) => touch("touchStart", [place], timestamp);
export const fingerUp = (timestamp) => touch("touchEnd", [], timestamp);

export async function swipe(from, ...through) {
  await fingerDown(from);
  for (const place of through) await touch("touchMove", [place]);
  await fingerUp();
}

export const tap = (place) => swipe(place);

// The keyboard. A key is a character, such as "q", or one of these names. Chromium's own controls
// go by the numbers, and the page doesn't.
const keyNumbers = {
  Tab: 9, Enter: 13, Escape: 27, " ": 32, PageDown: 34, Home: 36, ArrowUp: 38, ArrowRight: 39, ArrowDown: 40, F2: 113, F4: 115,
};

export const [alt, ctrl, shift] = [1, 2, 8];

// Returns where an American keyboard has a key. Any other character needs a `code` from the caller.
function codeOf(key) {
  if (/^[a-z]$/i.test(key)) return `Key${key.toUpperCase()}`;
  if (/^\d$/.test(key)) return `Digit${key}`;
  return key === " " ? "Space" : key;
}

// `more` has other fields of Chromium's event, such as `modifiers`, or a `code` for another layout.
function keyboard(type, key, more) {
  const text = key === "Enter" ? "\r" : key.length === 1 ? key : undefined;
  return send("Input.dispatchKeyEvent", { type, key, text, code: codeOf(key), windowsVirtualKeyCode: keyNumbers[key], ...more });
}

export const keyDown = (key, more) => keyboard("keyDown", key, more);
export const keyUp = (key, more) => keyboard("keyUp", key, more);

export async function press(key, more) {
  await keyDown(key, more);
  await keyUp(key, more);
}

// The rest go straight to a control. The page hears no key or pointer, so these don't start the sound.
export const focus = (selector) => run((selector) => document.querySelector(selector).focus(), selector);

export const activate = (selector) =>
  run((selector) => document.querySelectorAll(selector).forEach((control) => control.click()), selector);

export const flip = (label) =>
  run((label) => [...document.querySelectorAll("[role=switch]")].find((it) => it.labels[0].textContent === label).click(), label);

export const fill = (selector, value) =>
  run((selector, value) => {
    const field = document.querySelector(selector);
    field.value = value;
    for (const type of ["input", "change"]) field.dispatchEvent(new Event(type, { bubbles: true }));
  }, selector, value);
