#!/usr/bin/env node
// Restarts a real Chromium's graphics, which wipes every canvas, and expects the poster to come back.
import assert from "node:assert/strict";
import { difference, ringmaster, visit } from "./chromium.mjs";
import { flags, restartGraphics, size } from "./gpu.mjs";

// The GPU doesn't always round the paper's specks the same way, even for the same painting.
const rounding = 2;

// Five frames are enough for every layer of these posters to catch up.
async function catchUp(page) {
  for (let frame = 0; frame < 5; frame++) await page.run("new Promise(requestAnimationFrame)");
}

async function picture(page) {
  await catchUp(page);
  return (await page.look(".poster"))[0];
}

function expectSame([shown], wanted, what) {
  const wrong = difference(shown, wanted, rounding);
  assert.equal(wrong, 0, `${(100 * wrong).toFixed(1)}% of ${what} is wrong after a restart`);
}

async function bringsBackTheLionAndTheBlankPoster(page) {
  await page.resize(...size);
  for (const button of ["Lion", "Hurry"]) await page.click(button);
  await page.waitFor(`${ringmaster}.startsWith("Ta-da!")`, true);
  await page.click("Pause");
  await page.letter("Leo tonight");
  await page.run(`document.querySelector("[role=switch]").click()`);
  await page.click("Next");
  const [lion, saved] = [await picture(page), await page.run("({ ...localStorage })")];
  await restartGraphics(page);
  expectSame(await page.look(".poster"), lion, "the Lion's poster");
  assert.deepEqual(await page.run("({ ...localStorage })"), saved);

  // There's a Play button only while the show is paused.
  for (const button of ["Undo", "Play"]) await page.click(button);
  await page.expect(0, "Leo tonight");

  // The cells are on the move now, so they're left out of the picture.
  await page.run(`document.querySelector("canvas.troupe").style.visibility = "hidden"`);
  const blank = await picture(page);
  await restartGraphics(page);
  expectSame(await page.look(".poster"), blank, "the blank poster");
}

// A new size has the page paint everything afresh, so that's what each restart is judged by.
async function alwaysShowsWhatItWouldPaintAfresh(page) {
  for (const button of ["Pause", "Seal", "Next"]) await page.click(button);
  const restarts = {
    "a poster that's left alone": () => {},
    "a poster that's changed meanwhile": async () => {
      await page.click("Fat shortcut");
      await page.letter("Sealed");
    },
  };
  for (const [what, meanwhile] of Object.entries(restarts)) {
    await catchUp(page);
    await restartGraphics(page, meanwhile);
    const shown = await page.look(".poster");
    await page.resize(size[0] - 20, size[1]);
    await catchUp(page);
    await page.resize(...size);
    expectSame(shown, await picture(page), what);
  }
}

// Chromium gives up on its GPU at the third restart, and hands back canvases of another kind.
async function outlastsFourRestarts(page) {
  await bringsBackTheLionAndTheBlankPoster(page);
  await alwaysShowsWhatItWouldPaintAfresh(page);
}

await visit("quit", outlastsFourRestarts, flags);
