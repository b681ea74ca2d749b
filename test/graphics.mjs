#!/usr/bin/env node
// Restarts a real Chromium's graphics, which wipes every canvas, and expects the poster to come back.
import assert from "node:assert/strict";
import { setTimeout as sleep } from "node:timers/promises";
import { difference, visit } from "./chromium.mjs";

// These put the canvases on a GPU, which is drawn in software.
const flags = [
  "--enable-gpu",
  "--use-gl=angle",
  "--use-angle=swiftshader",
  "--enable-unsafe-swiftshader",
  "--ignore-gpu-blocklist",
  "--enable-gpu-rasterization",
];

// That GPU is slow, so the window is small.
const size = [700, 400];

// In milliseconds.
const timeToRepaint = 2000;

// The GPU doesn't always round the paper's specks the same way, even for the same painting.
const rounding = 2;

const ringmaster = `document.querySelector(".ringmaster").textContent`;

// Returns when the page has had its time since the browser gave back the last canvas.
async function restartGraphics(page) {
  await page.run(`{
    window.lost = new Set();
    window.isBack = false;
    for (const canvas of document.querySelectorAll("canvas")) {
      canvas.oncontextlost = () => lost.add(canvas);
      canvas.oncontextrestored = () => (isBack = lost.delete(canvas) && lost.size === 0);
    }
  }`);
  await page.send("Browser.crashGpuProcess");
  await page.waitFor("isBack", true);
  await sleep(timeToRepaint);
}

// Five frames are enough for every layer of these posters to catch up.
async function picture(page) {
  for (let frame = 0; frame < 5; frame++) await page.run("new Promise(requestAnimationFrame)");
  return (await page.look(".poster"))[0];
}

async function expectToShow(page, wanted, what) {
  const wrong = difference((await page.look(".poster"))[0], wanted, rounding);
  assert.equal(wrong, 0, `${(100 * wrong).toFixed(1)}% of ${what} is wrong after a restart`);
}

async function bringsBackTheLionAndTheBlankPoster(page) {
  await page.resize(...size);
  for (const button of ["Lion", "Hurry"]) await page.click(button);
  await page.waitFor(`${ringmaster}.startsWith("Ta-da!")`, true);
  await page.click("Pause");
  await page.letter("Leo tonight");
  await page.run(`document.querySelector("[role=switch]").click()`);
  await page.click("Next");
  const [lion, saved] = [await picture(page), await page.run("({ ...localStorage })")];
  await restartGraphics(page);
  await expectToShow(page, lion, "the Lion's poster");
  assert.deepEqual(await page.run("({ ...localStorage })"), saved);

  // There's a Play button only while the show is paused.
  for (const button of ["Undo", "Play"]) await page.click(button);
  await page.expect(0, "Leo tonight");

  // The cells are on the move now, so they're left out of the picture.
  await page.run(`document.querySelector("canvas.troupe").style.visibility = "hidden"`);
  const blank = await picture(page);
  await restartGraphics(page);
  await expectToShow(page, blank, "the blank poster");
}

await visit("quit", bringsBackTheLionAndTheBlankPoster, flags);
