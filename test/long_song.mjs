#!/usr/bin/env node
// The longest song is planned within a second on any grip, even with a table that's hard to search.
// A page test's clock doesn't move while the page works, so this times the built page.
import { expectSoon, reload, run, send, withPage } from "./chromium.mjs";
import { activate, fill } from "./hands.mjs";

const roots = ["C", "Db", "D", "Eb", "E", "F", "F#", "G", "Ab", "A", "Bb", "B"];
const songOf = (kinds) => Array.from({ length: 64 }, (_, i) => roots[(i * 7) % 12] + kinds[i % kinds.length]).join(" ");
const songs = [songOf(["", "m7", "9", "7", "maj9"]), songOf(["aug"]), songOf(["dim7"]), songOf(["5"])];

const tableOf = (open_notes, pull) => ({
  open_notes,
  pulls: Array.from({ length: 8 }, (_, pedal) => open_notes.map((_, string) => pull(pedal, string))),
});
const e9 = [66, 63, 68, 64, 59, 56, 54, 52, 50, 47];
const tables = {
  standard: undefined,
  // Every string fits the chord, so there are hundreds of choices of strings.
  "pedals that move by octaves": tableOf([60, 64, 68, 68, 68, 68, 64, 68, 60, 68], () => 12),
  // Nearly every combination of pedals gives a chord at some fret.
  "pedals that move every string": tableOf([60, 64, 68, 56, 52, 48, 44, 40, 36, 72], (pedal) => [1, 2, 5, 4, 8, 3, 7, 9][pedal]),
  "pedals that pull anything": tableOf(e9, (pedal, string) => ((pedal * 7 + string * 5 + pedal * string * string) % 25) - 12),
  "one note": tableOf(e9.map(() => 60), () => 0),
};

// This ends once the edit's tab has been drawn.
async function edit(text) {
  await fill("textarea", text);
  await run(() => new Promise((resolve) => requestAnimationFrame(() => setTimeout(resolve))));
}

// This counts the page's own thread, and not its waits for the scripts that run beside this one.
async function msWorked() {
  const { metrics } = await send("Performance.getMetrics");
  return metrics.find(({ name }) => name === "ThreadTime").value * 1000;
}

await withPage(async () => {
  await send("Performance.enable");
  for (const [name, table] of Object.entries(tables)) {
    await run(`localStorage.clear(); localStorage.tables = ${JSON.stringify(JSON.stringify({ e9: table }))}`);
    await reload();
    await expectSoon("the first song, and no notice", `document.querySelectorAll(".column").length === 5 && !document.querySelector(".toast")`);
    for (const grip of [0, 3]) {
      await edit("");
      await activate(`.grip-choice button:nth-child(${grip + 1})`);
      for (const song of songs) {
        const before = await msWorked();
        await edit(song);
        const ms = (await msWorked()) - before;
        await expectSoon("64 columns", `document.querySelectorAll(".column").length === 64`);
        console.log(`${Math.round(ms)} ms for ${song.slice(0, 16)}… on grip ${grip} with ${name}`);
        if (!(0 < ms && ms < 1000)) process.exitCode = 1;
      }
    }
  }
});
