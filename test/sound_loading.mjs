#!/usr/bin/env node
// The audio thread's script is fetched at the first press, when the network may be down.
// A page test has no audio thread.
import assert from "node:assert";
import { setTimeout as sleep } from "node:timers/promises";
import { eavesdrop, expectSoon, insecureAddress, key, network, run, send, withPage } from "./chromium.mjs";

const messages = `[...document.querySelectorAll(".toast")].map((it) => it.textContent)`;
const saysOnly = (words) => `${messages}.length === 1 && ${messages}[0].includes("${words}")`;

// This runs in the page. A browser allows only so many contexts, so a failed one has to be closed.
function watchContexts() {
  window.contexts = [];
  window.AudioContext = class extends AudioContext {
    constructor() {
      super();
      contexts.push(this);
    }
  };
}

async function visitAfresh() {
  await run(`window.isOld = true`);
  await send("Page.reload", { ignoreCache: true });
  await expectSoon("a new page", `!window.isOld && document.querySelector(".guitar") !== null`);
  await run(`(${eavesdrop})(); (${watchContexts})()`);
}

const middleOf = (selector) =>
  run(`{
    const button = document.querySelector("${selector}");
    button.scrollIntoView({ block: "center", behavior: "instant" });
    const { x, y, width, height } = button.getBoundingClientRect();
    ({ x: x + width / 2, y: y + height / 2 });
  }`);

async function click(selector) {
  const place = await middleOf(selector);
  for (const type of ["mousePressed", "mouseReleased"]) {
    await send("Input.dispatchMouseEvent", { type, ...place, button: "left", clickCount: 1 });
  }
}

// Each of these picks the high grip.
async function pressQ() {
  for (const type of ["keyDown", "keyUp"]) await key(type, "q", "KeyQ");
}

const clickTheGrip = () => click(".grips button");

async function tapTheGrip() {
  await send("Input.dispatchTouchEvent", { type: "touchStart", touchPoints: [await middleOf(".grips button")] });
  await send("Input.dispatchTouchEvent", { type: "touchEnd", touchPoints: [] });
}

// These are the ways that a request can fail.
const drop = (response) => response.destroy();
const refuse = (response) => response.writeHead(503).end();
const askToSignIn = (response) => response.writeHead(200, { "content-type": "text/html" }).end("<p>Sign in");
const cutShort = (response) =>
  response.writeHead(200, { "content-type": "text/javascript", "content-length": 999 }).write("//", () => drop(response));

async function expectGMajor() {
  await expectSoon("G major", "[493.9, 392, 293.7].every(hears)");
  await expectSoon("no message", `${messages}.length === 0`);
  await expectSoon("one open context", `contexts.filter((it) => it.state !== "closed").length === 1`);
}

async function tryThreePressesWith(fault, press) {
  await visitAfresh();
  network.fault = fault;
  for (let presses = 0; presses < 3; presses++) {
    await press();
    await expectSoon(`one message about loading, after ${fault.name} and ${press.name}`, saysOnly("couldn't be loaded"));
  }
  network.fault = null;
  await press();
  await expectGMajor();
}

async function tryAPressBeforeTheFailureIsKnown() {
  await visitAfresh();
  const stalled = new Promise((resolve) => (network.fault = resolve));
  await pressQ();
  const response = await stalled;
  network.fault = null;
  await pressQ();
  refuse(response);
  await expectGMajor();
}

// Dismissing it is a press too, whose try fails in turn.
async function tryDismissingTheMessage() {
  await visitAfresh();
  network.fault = drop;
  await pressQ();
  await expectSoon("the message", saysOnly("couldn't be loaded"));
  await sleep(500);
  await click(".toast button");
  await sleep(1000);
  const tries = await run("contexts.length");
  await sleep(500);
  assert.deepEqual(await run(`[${messages}, contexts.length]`), [[], tries], "no message, and no try without a press");
  network.fault = null;
  await pressQ();
  await expectGMajor();
}

async function expectTheBrowsersMessage() {
  for (let presses = 0; presses < 3; presses++) {
    await pressQ();
    await expectSoon("just the browser's message", saysOnly("needs Web Audio and an https address"));
  }
}

async function tryWithNoWebAudio() {
  await visitAfresh();
  await run("delete window.AudioContext");
  await expectTheBrowsersMessage();
}

async function tryWithNoHttps() {
  await send("Page.navigate", { url: insecureAddress() });
  await expectSoon("an insecure page", `!isSecureContext && document.querySelector(".guitar") !== null`);
  await expectTheBrowsersMessage();
}

await withPage(async () => {
  for (const fault of [drop, refuse, askToSignIn, cutShort]) await tryThreePressesWith(fault, pressQ);
  for (const press of [clickTheGrip, tapTheGrip]) await tryThreePressesWith(drop, press);
  await tryAPressBeforeTheFailureIsKnown();
  await tryDismissingTheMessage();
  await tryWithNoWebAudio();
  await tryWithNoHttps();
});
