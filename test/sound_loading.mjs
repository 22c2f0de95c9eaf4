#!/usr/bin/env node
// The audio thread's script is fetched at the first press, when the network may be down.
// A page test has no audio thread.
import { eavesdrop, expectSoon, key, network, run, withPage } from "./chromium.mjs";

const messages = `[...document.querySelectorAll(".toast")].map((it) => it.textContent)`;
const saysOnly = (words) => `${messages}.length === 1 && ${messages}[0].includes("${words}")`;

const drop = (response) => response.destroy();

async function pressQ() {
  for (const type of ["keyDown", "keyUp"]) await key(type, "q", "KeyQ");
}

async function expectGMajor() {
  await expectSoon("G major", "[493.9, 392, 293.7].every(hears)");
  await expectSoon("no message", `${messages}.length === 0`);
}

async function tryThreePressesWithTheNetworkDown() {
  await run(`(${eavesdrop})()`);
  network.fault = drop;
  for (let presses = 0; presses < 3; presses++) {
    await pressQ();
    await expectSoon("one message, about loading", saysOnly("couldn't be loaded"));
  }
  network.fault = null;
  await pressQ();
  await expectGMajor();
}

await withPage(tryThreePressesWithTheNetworkDown);
