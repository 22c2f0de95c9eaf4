#!/usr/bin/env node
// Plays the built page in Chromium, and listens to what it sends to the speakers.
// Page tests can't hear, so this is what covers the way from a key to the audio thread.
import { spawn } from "node:child_process";
import { once } from "node:events";
import { mkdtemp, readFile, rm } from "node:fs/promises";
import { createServer } from "node:http";
import { tmpdir } from "node:os";
import { join } from "node:path";
import { setTimeout as sleep } from "node:timers/promises";

// This runs in the page, and taps whatever is connected to the speakers.
function eavesdrop() {
  const connect = AudioNode.prototype.connect;
  AudioNode.prototype.connect = function (target) {
    if (target === this.context.destination) {
      const analyser = new AnalyserNode(this.context, { fftSize: 16384, smoothingTimeConstant: 0 });
      connect.call(this, analyser);
      window.hears = (hz) => {
        const decibels = new Float32Array(analyser.frequencyBinCount);
        analyser.getFloatFrequencyData(decibels);
        return decibels[Math.round((hz * analyser.fftSize) / this.context.sampleRate)] > -60;
      };
    }
    return connect.call(this, target);
  };
}

const server = createServer(async (request, response) => {
  const path = request.url === "/" ? "index.html" : request.url;
  const body = await readFile(join(process.env.SITE, path)).catch(() => null);
  const type = path.endsWith(".html") ? "text/html" : "text/javascript";
  response.writeHead(body ? 200 : 404, { "content-type": type }).end(body);
}).listen(0, "127.0.0.1");

const profile = await mkdtemp(join(tmpdir(), "porch-"));
const browser = spawn(
  process.env.CHROME_PATH ?? "chromium",
  ["--headless", "--no-sandbox", "--mute-audio", "--remote-debugging-pipe", `--user-data-dir=${profile}`],
  { stdio: ["ignore", "ignore", "ignore", "pipe", "pipe"], timeout: 55_000 },
);
const closed = once(browser, "exit").finally(() => server.close());

// Messages in Chromium's debugging protocol are JSON, and each ends with a zero byte.
const replies = [];
let unread = "";
browser.stdio[4].on("data", (chunk) => {
  const messages = (unread + chunk).split("\0");
  unread = messages.pop();
  for (const { id, result } of messages.map((text) => JSON.parse(text))) replies[id - 1]?.(result);
});

let sessionId;
function send(method, params) {
  return new Promise((resolve) => {
    const id = replies.push(resolve);
    browser.stdio[3].write(JSON.stringify({ id, sessionId, method, params }) + "\0");
  });
}

const key = (type, key, code) => send("Input.dispatchKeyEvent", { type, key, code, text: key });

async function expectSoon(what, expression) {
  for (let tries = 0; tries < 100; tries++) {
    if ((await send("Runtime.evaluate", { expression }))?.result.value === true) return;
    await sleep(100);
  }
  throw new Error(`expected ${what}`);
}

try {
  const { targetId } = await send("Target.createTarget", { url: "about:blank" });
  ({ sessionId } = await send("Target.attachToTarget", { targetId, flatten: true }));
  await send("Page.navigate", { url: `http://127.0.0.1:${server.address().port}/` });
  await expectSoon("the guitar", `document.querySelector(".guitar") !== null`);
  await send("Runtime.evaluate", { expression: `(${eavesdrop})()` });

  await key("keyDown", "4", "Digit4");
  await key("keyDown", "5", "Digit5");
  await expectSoon("G and D", "hears(392) && hears(293.7) && !hears(329.6)");
  await key("keyDown", "a", "KeyA");
  await expectSoon("pedal A to raise D to E", "hears(392) && hears(329.6) && !hears(293.7)");
  await key("keyUp", "a", "KeyA");
  await expectSoon("D to come back", "hears(392) && hears(293.7) && !hears(329.6)");
  await key("keyDown", "x", "KeyX");
  await expectSoon("silence", "!hears(392) && !hears(293.7)");
} finally {
  browser.kill();
  await closed;
  await rm(profile, { recursive: true, force: true, maxRetries: 10 });
}
