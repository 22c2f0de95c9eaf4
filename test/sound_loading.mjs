#!/usr/bin/env node
// The audio thread's script is fetched at the first press, when the network may be down.
// A page test has no audio thread.
import assert from "node:assert";
import { setTimeout as sleep } from "node:timers/promises";
import { eavesdrop, expectSoon, insecureAddress, network, reload, run, visit, withPage } from "./chromium.mjs";
import { click, press, reveal, tap } from "./hands.mjs";

const messages = `[...document.querySelectorAll(".toast")].map((it) => it.textContent)`;
const saysOnly = (words) => `${messages}.length === 1 && ${messages}[0].includes("${words}")`;

// This runs in the page. A browser allows only so many contexts, so a failed one has to be closed.
function watchContexts() {
  window.contexts = [];
  window.AudioContext = class extends AudioContext {
    constructor() {
      super();
      contexts.push(this);
    }
  };
}

async function visitAfresh() {
  await reload({ ignoreCache: true });
  await run(eavesdrop);
  await run(watchContexts);
}

// Each of these picks the high grip.
const pressQ = () => press("q");
const clickTheGrip = async () => click(await reveal(".grips button"));
const tapTheGrip = async () => tap(await reveal(".grips button"));

// These are the ways that a request can fail.
const drop = (response) => response.destroy();
const refuse = (response) => response.writeHead(503).end();
const askToSignIn = (response) => response.writeHead(200, { "content-type": "text/html" }).end("<p>Sign in");
const cutShort = (response) =>
  response.writeHead(200, { "content-type": "text/javascript", "content-length": 999 }).write("//", () => drop(response));

async function expectGMajor() {
  await expectSoon("G major", "[493.9, 392, 293.7].every(hears)");
  await expectSoon("no message", `${messages}.length === 0`);
  await expectSoon("one open context", `contexts.filter((it) => it.state !== "closed").length === 1`);
}

async function tryThreePressesWith(fault, pick) {
  await visitAfresh();
  network.fault = fault;
  for (let presses = 0; presses < 3; presses++) {
    await pick();
    await expectSoon(`one message about loading, after ${fault.name} and ${pick.name}`, saysOnly("couldn't be loaded"));
  }
  network.fault = null;
  await pick();
  await expectGMajor();
}

async function tryAPressBeforeTheFailureIsKnown() {
  await visitAfresh();

  // The browser may still ask for the page's icon, and stalling that would test nothing.
  const stalled = new Promise((resolve) => {
    network.fault = (response) => (response.req.url.includes("/audio-") ? resolve(response) : refuse(response));
  });
  await pressQ();
  const response = await stalled;
  network.fault = null;
  await pressQ();
  refuse(response);
  await expectGMajor();
}

// Dismissing it is a press too, whose try fails in turn.
async function tryDismissingTheMessage() {
  await visitAfresh();
  network.fault = drop;
  await pressQ();
  await expectSoon("the message", saysOnly("couldn't be loaded"));
  await sleep(500);
  await click(await reveal(".toast button"));
  await sleep(1000);
  const tries = await run("contexts.length");
  await sleep(500);
  assert.deepEqual(await run(`[${messages}, contexts.length]`), [[], tries], "no message, and no try without a press");
  network.fault = null;
  await pressQ();
  await expectGMajor();
}

async function expectTheBrowsersMessage() {
  for (let presses = 0; presses < 3; presses++) {
    await pressQ();
    await expectSoon("just the browser's message", saysOnly("needs Web Audio and an https address"));
  }
}

async function tryWithNoWebAudio() {
  await visitAfresh();
  await run("delete window.AudioContext");
  await expectTheBrowsersMessage();
}

async function tryWithNoHttps() {
  await visit(insecureAddress());
  await expectSoon("an insecure page", "!isSecureContext");
  await expectTheBrowsersMessage();
}

await withPage(async () => {
  for (const fault of [drop, refuse, askToSignIn, cutShort]) await tryThreePressesWith(fault, pressQ);
  for (const pick of [clickTheGrip, tapTheGrip]) await tryThreePressesWith(drop, pick);
  await tryAPressBeforeTheFailureIsKnown();
  await tryDismissingTheMessage();
  await tryWithNoWebAudio();
  await tryWithNoHttps();
});
