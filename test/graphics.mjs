#!/usr/bin/env node
// Restarts a real Chromium's graphics, which wipes every canvas, and expects the poster to come back.
import assert from "node:assert/strict";
import { setTimeout as sleep } from "node:timers/promises";
import { difference, visit } from "./chromium.mjs";

// These put the canvases on a GPU, which is drawn in software.
const flags = [
  "--enable-gpu",
  "--use-gl=angle",
  "--use-angle=swiftshader",
  "--enable-unsafe-swiftshader",
  "--ignore-gpu-blocklist",
  "--enable-gpu-rasterization",
];

// That GPU is slow, so the window is small.
const size = [700, 400];

// In milliseconds.
const timeToRepaint = 2000;

// The GPU doesn't always round the paper's specks the same way, even for the same painting.
const rounding = 2;

const ringmaster = `document.querySelector(".ringmaster").textContent`;

// Returns when the page has had its time since the browser gave back the last canvas.
async function restartGraphics(page, meanwhile = () => {}) {
  await page.run(`{
    window.lost = new Set();
    window.isBack = false;
    for (const canvas of document.querySelectorAll("canvas")) {
      canvas.oncontextlost = () => lost.add(canvas);
      canvas.oncontextrestored = () => (isBack = lost.delete(canvas) && lost.size === 0);
    }
  }`);
  await page.send("Browser.crashGpuProcess");
  await page.waitFor("isBack || lost.size > 0", true);
  await meanwhile();
  await page.waitFor("isBack", true);
  await sleep(timeToRepaint);
}

// Five frames are enough for every layer of these posters to catch up.
async function catchUp(page) {
  for (let frame = 0; frame < 5; frame++) await page.run("new Promise(requestAnimationFrame)");
}

async function picture(page) {
  await catchUp(page);
  return (await page.look(".poster"))[0];
}

function expectSame([shown], wanted, what) {
  const wrong = difference(shown, wanted, rounding);
  assert.equal(wrong, 0, `${(100 * wrong).toFixed(1)}% of ${what} is wrong after a restart`);
}

async function bringsBackTheLionAndTheBlankPoster(page) {
  await page.resize(...size);
  for (const button of ["Lion", "Hurry"]) await page.click(button);
  await page.waitFor(`${ringmaster}.startsWith("Ta-da!")`, true);
  await page.click("Pause");
  await page.letter("Leo tonight");
  await page.run(`document.querySelector("[role=switch]").click()`);
  await page.click("Next");
  const [lion, saved] = [await picture(page), await page.run("({ ...localStorage })")];
  await restartGraphics(page);
  expectSame(await page.look(".poster"), lion, "the Lion's poster");
  assert.deepEqual(await page.run("({ ...localStorage })"), saved);

  // There's a Play button only while the show is paused.
  for (const button of ["Undo", "Play"]) await page.click(button);
  await page.expect(0, "Leo tonight");

  // The cells are on the move now, so they're left out of the picture.
  await page.run(`document.querySelector("canvas.troupe").style.visibility = "hidden"`);
  const blank = await picture(page);
  await restartGraphics(page);
  expectSame(await page.look(".poster"), blank, "the blank poster");
}

// A new size has the page paint everything afresh, so that's what each restart is judged by.
async function alwaysShowsWhatItWouldPaintAfresh(page) {
  for (const button of ["Pause", "Seal", "Next"]) await page.click(button);
  const restarts = {
    "a poster that's left alone": () => {},
    "a poster that's changed meanwhile": async () => {
      await page.click("Fat shortcut");
      await page.letter("Sealed");
    },
  };
  for (const [what, meanwhile] of Object.entries(restarts)) {
    await catchUp(page);
    await restartGraphics(page, meanwhile);
    const shown = await page.look(".poster");
    await page.resize(size[0] - 20, size[1]);
    await catchUp(page);
    await page.resize(...size);
    expectSame(shown, await picture(page), what);
  }
}

// Save poster paints on a canvas of its own. This holds it up there until the restart has come.
async function neverSavesAWipedPicture(page) {
  await page.resize(...size);
  await page.click("Pause");
  await page.run(`{
    window.downloads = 0;
    HTMLAnchorElement.prototype.click = () => (downloads += 1);
    const toBlob = HTMLCanvasElement.prototype.toBlob;
    HTMLCanvasElement.prototype.toBlob = function (...args) {
      window.finishSaving = () => toBlob.apply(this, args);
    };
  }`);
  await page.click("Save poster");
  await page.waitFor("typeof finishSaving", "function");
  await restartGraphics(page, () => page.run("finishSaving()"));
  await page.waitFor(`${ringmaster}.startsWith("Roll up!")`, false);
  assert.deepEqual(await page.run(`[${ringmaster}, downloads]`), [
    "The press has jammed. This browser couldn't make the picture.",
    0,
  ]);
}

// Chromium gives up on its GPU at the third restart, and hands back canvases of another kind.
async function outlastsFourRestarts(page) {
  await bringsBackTheLionAndTheBlankPoster(page);
  await alwaysShowsWhatItWouldPaintAfresh(page);
}

await visit("quit", outlastsFourRestarts, flags);
await visit("quit", neverSavesAWipedPicture, flags);
