#!/usr/bin/env node
// Each standing notice goes when its own trouble does, and leaves the others. A page test has no
// sound to load.
import { expectSoon, network, reload, run, withPage } from "./chromium.mjs";
import { fill, press } from "./hands.mjs";

// The newest is on top.
const subjects = `[...document.querySelectorAll(".toast")].map((it) => it.textContent.match(/tables|song|sound/)?.[0] ?? "other")`;
const expectNotices = (expected) => expectSoon(`notices for just [${expected}]`, `${subjects}.join(", ") === "${expected}"`);

await withPage(async () => {
  await run(`localStorage.tables = localStorage.song = "damaged"`);
  await reload({ ignoreCache: true });
  network.fault = (response) => response.destroy();
  await press("q");
  await expectNotices("sound, song, tables");
  network.fault = null;
  await press("q");
  await expectNotices("song, tables");
  await fill("textarea", "C F");
  await expectNotices("tables");
  await fill("[aria-label='Pedal A on string 4']", "1");
  await expectNotices("");
});
