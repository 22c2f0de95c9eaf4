// Serves the built page and opens it in Chromium, for the scripts beside this file. They play it
// with hands.mjs.
import { spawn } from "node:child_process";
import { once } from "node:events";
import { mkdtemp, readFile, rm } from "node:fs/promises";
import { createServer } from "node:http";
import { tmpdir } from "node:os";
import { join } from "node:path";
import { setTimeout as sleep } from "node:timers/promises";

// While there's a `fault`, it's given each response in the server's place.
export const network = { fault: null };

const server = createServer(async (request, response) => {
  if (network.fault) return network.fault(response);
  const path = request.url === "/" ? "index.html" : request.url;
  const body = await readFile(join(process.env.SITE, path)).catch(() => null);
  const type = path.endsWith(".html") ? "text/html" : "text/javascript";
  response.writeHead(body ? 200 : 404, { "content-type": type }).end(body);
}).listen(0, "127.0.0.1");

const profile = await mkdtemp(join(tmpdir(), "porch-"));

// A scroll that a key starts has to be over at once, or it moves what the next click is aimed at.
const flags = ["--headless", "--no-sandbox", "--mute-audio", "--disable-smooth-scrolling"];

// This name leads to the same server, but a browser doesn't trust it as it does the loopback address.
export const insecureAddress = () => `http://insecure.test:${server.address().port}/`;
flags.push("--host-resolver-rules=MAP insecure.test 127.0.0.1", "--no-proxy-server");

const browser = spawn(
  process.env.CHROME_PATH ?? "chromium",
  [...flags, "--remote-debugging-pipe", `--user-data-dir=${profile}`],
  { stdio: ["ignore", "ignore", "ignore", "pipe", "pipe"], timeout: 55_000 },
);
const closed = once(browser, "exit").finally(() => server.close());

// Messages in Chromium's debugging protocol are JSON, and each ends with a zero byte.
const replies = [];
let unread = "";
browser.stdio[4].on("data", (chunk) => {
  const messages = (unread + chunk).split("\0");
  unread = messages.pop();
  for (const { id, result } of messages.map((text) => JSON.parse(text))) replies[id - 1]?.(result);
});

let sessionId;
export function send(method, params) {
  return new Promise((resolve) => {
    const id = replies.push(resolve);
    browser.stdio[3].write(JSON.stringify({ id, sessionId, method, params }) + "\0");
  });
}

// Runs an expression in the page, or a function with these arguments, and returns its answer. A
// function is sent as text, so it can use nothing from the script around it.
export async function run(code, ...args) {
  const expression = typeof code === "function" ? `(${code})(...${JSON.stringify(args)})` : code;
  const reply = await send("Runtime.evaluate", { expression, returnByValue: true, awaitPromise: true });
  if (!reply || reply.exceptionDetails) throw new Error(`the page couldn't run ${expression}: ${reply?.result.description}`);
  return reply.result.value;
}

// Returns an expression for the page, which is true if just these pedals are down.
export const areDown = (letters) =>
  `[...document.querySelectorAll("[aria-pressed=true] .plate")].map((it) => it.textContent).join("") === "${letters}"`;

// Run this in the page. It taps whatever is connected to the speakers, for `level` and `hears`.
export function eavesdrop() {
  const connect = AudioNode.prototype.connect;
  AudioNode.prototype.connect = function (target) {
    if (target === this.context.destination) {
      const analyser = new AnalyserNode(this.context, { fftSize: 16384, smoothingTimeConstant: 0 });
      connect.call(this, analyser);
      window.level = (hz) => {
        const decibels = new Float32Array(analyser.frequencyBinCount);
        analyser.getFloatFrequencyData(decibels);
        return decibels[Math.round((hz * analyser.fftSize) / this.context.sampleRate)];
      };
      window.hears = (hz) => level(hz) > -60;
    }
    return connect.call(this, target);
  };
}

// The expression may throw at first, since what it looks for may not have been drawn.
export async function expectSoon(what, expression) {
  for (let tries = 0; tries < 100; tries++) {
    if ((await run(expression).catch(() => false)) === true) return;
    await sleep(100);
  }
  throw new Error(`expected ${what}`);
}

// Chromium answers before the old page has gone, and that has a guitar too. So this marks the old
// page, and waits for one with no mark.
async function load(method, params) {
  await run("window.isOld = true");
  await send(method, params);
  await expectSoon("a new page", `!window.isOld && document.querySelector(".guitar") !== null`);
}

export const visit = (url) => load("Page.navigate", { url });
export const reload = ({ ignoreCache = false } = {}) => load("Page.reload", { ignoreCache });

export const resize = (width, height, { mobile = false } = {}) =>
  send("Emulation.setDeviceMetricsOverride", { width, height, deviceScaleFactor: 1, mobile });

export const addStyle = (css) =>
  run((css) => {
    const sheet = new CSSStyleSheet();
    sheet.replaceSync(css);
    document.adoptedStyleSheets.push(sheet);
  }, css);

export const removeLastStyle = () => run("void document.adoptedStyleSheets.pop()");

// This makes Chromium draw the table's lists itself, as a browser with no `base-select` does.
export const leaveListsToTheBrowser = () => addStyle("select, select::picker(select) { appearance: none !important }");

export async function withPage(play) {
  try {
    const { targetId } = await send("Target.createTarget", { url: "about:blank" });
    ({ sessionId } = await send("Target.attachToTarget", { targetId, flatten: true }));
    await visit(`http://127.0.0.1:${server.address().port}/`);
    await play();
  } finally {
    browser.kill();
    await closed;
    await rm(profile, { recursive: true, force: true, maxRetries: 10 });
  }
}
