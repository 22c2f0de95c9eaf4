// Serves the built page and drives it in Chromium, for the scripts beside this file.
import { spawn } from "node:child_process";
import { once } from "node:events";
import { mkdtemp, readFile, rm } from "node:fs/promises";
import { createServer } from "node:http";
import { tmpdir } from "node:os";
import { join } from "node:path";
import { setTimeout as sleep } from "node:timers/promises";

// While there's a `fault`, it's given each response in the server's place.
export const network = { fault: null };

const server = createServer(async (request, response) => {
  if (network.fault) return network.fault(response);
  const path = request.url === "/" ? "index.html" : request.url;
  const body = await readFile(join(process.env.SITE, path)).catch(() => null);
  const type = path.endsWith(".html") ? "text/html" : "text/javascript";
  response.writeHead(body ? 200 : 404, { "content-type": type }).end(body);
}).listen(0, "127.0.0.1");

const profile = await mkdtemp(join(tmpdir(), "porch-"));

// A scroll that a key starts has to be over at once, or it moves what the next click is aimed at.
const flags = ["--headless", "--no-sandbox", "--mute-audio", "--disable-smooth-scrolling"];

// This name leads to the same server, but a browser doesn't trust it as it does the loopback address.
export const insecureAddress = () => `http://insecure.test:${server.address().port}/`;
flags.push("--host-resolver-rules=MAP insecure.test 127.0.0.1", "--no-proxy-server");

const browser = spawn(
  process.env.CHROME_PATH ?? "chromium",
  [...flags, "--remote-debugging-pipe", `--user-data-dir=${profile}`],
  { stdio: ["ignore", "ignore", "ignore", "pipe", "pipe"], timeout: 55_000 },
);
const closed = once(browser, "exit").finally(() => server.close());

// Messages in Chromium's debugging protocol are JSON, and each ends with a zero byte.
const replies = [];
let unread = "";
browser.stdio[4].on("data", (chunk) => {
  const messages = (unread + chunk).split("\0");
  unread = messages.pop();
  for (const { id, result } of messages.map((text) => JSON.parse(text))) replies[id - 1]?.(result);
});

let sessionId;
export function send(method, params) {
  return new Promise((resolve) => {
    const id = replies.push(resolve);
    browser.stdio[3].write(JSON.stringify({ id, sessionId, method, params }) + "\0");
  });
}

export const run = async (expression) => (await send("Runtime.evaluate", { expression, returnByValue: true })).result.value;

export const key = (type, key, code) => send("Input.dispatchKeyEvent", { type, key, code, text: key });

// Returns an expression for the page, which is true if just these pedals are down.
export const areDown = (letters) =>
  `[...document.querySelectorAll("[aria-pressed=true] .plate")].map((it) => it.textContent).join("") === "${letters}"`;

// This runs in the page, and taps whatever is connected to the speakers.
export function eavesdrop() {
  const connect = AudioNode.prototype.connect;
  AudioNode.prototype.connect = function (target) {
    if (target === this.context.destination) {
      const analyser = new AnalyserNode(this.context, { fftSize: 16384, smoothingTimeConstant: 0 });
      connect.call(this, analyser);
      window.level = (hz) => {
        const decibels = new Float32Array(analyser.frequencyBinCount);
        analyser.getFloatFrequencyData(decibels);
        return decibels[Math.round((hz * analyser.fftSize) / this.context.sampleRate)];
      };
      window.hears = (hz) => level(hz) > -60;
    }
    return connect.call(this, target);
  };
}

export async function expectSoon(what, expression) {
  for (let tries = 0; tries < 100; tries++) {
    if ((await send("Runtime.evaluate", { expression }))?.result.value === true) return;
    await sleep(100);
  }
  throw new Error(`expected ${what}`);
}

export async function withPage(play) {
  try {
    const { targetId } = await send("Target.createTarget", { url: "about:blank" });
    ({ sessionId } = await send("Target.attachToTarget", { targetId, flatten: true }));
    await send("Page.navigate", { url: `http://127.0.0.1:${server.address().port}/` });
    await expectSoon("the guitar", `document.querySelector(".guitar") !== null`);
    await play();
  } finally {
    browser.kill();
    await closed;
    await rm(profile, { recursive: true, force: true, maxRetries: 10 });
  }
}
