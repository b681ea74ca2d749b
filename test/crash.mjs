#!/usr/bin/env node
// Kills a real Chromium just after a change, and expects to find that change when it starts again.
// A page test can't kill its browser.
import { setTimeout as sleep } from "node:timers/promises";
import { visit } from "./chromium.mjs";

// In milliseconds. Chromium waits at least five seconds to write its ordinary storage.
const timeToCrash = 2000;

const dash = (y) => ({ pigment: "teal", dabs: [100, 106].map((x) => ({ at: { x, y }, width: 8 })) });

// This is how the earlier version saved a poster.
await visit("quit", async (page) => {
  await page.expect(0, "200 red cells ★ one heart ★ no intermission");
  await page.run(`localStorage.poster = '${JSON.stringify({ strokes: [300, 400].map(dash) })}'`);
  await page.run(`localStorage.billing = '"Leo tonight"'`);
});
await visit("crash", async (page) => {
  await page.expect(2, "Leo tonight");
  for (const button of ["Clear", "Clear it"]) await page.click(button);
  await page.expect(0, "Leo tonight");
  await sleep(timeToCrash);
});
await visit("crash", async (page) => {
  await page.expect(0, "Leo tonight");
  await page.click("Seal");
  await page.letter("Sealed");
  await page.expect(14, "Sealed");
  await sleep(timeToCrash);
});
await visit("quit", (page) => page.expect(14, "Sealed"));
