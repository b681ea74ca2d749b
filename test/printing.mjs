#!/usr/bin/env node
// Restarts a real Chromium's graphics during Save poster, and expects no blank download.
import assert from "node:assert/strict";
import { ringmaster, visit } from "./chromium.mjs";
import { flags, restartGraphics, size } from "./gpu.mjs";

// Save poster paints on a canvas of its own. This holds it up there until the restart has come.
async function neverSavesAWipedPicture(page) {
  await page.resize(...size);
  await page.click("Pause");
  await page.run(`{
    window.downloads = 0;
    HTMLAnchorElement.prototype.click = () => (downloads += 1);
    const toBlob = HTMLCanvasElement.prototype.toBlob;
    HTMLCanvasElement.prototype.toBlob = function (...args) {
      window.finishSaving = () => toBlob.apply(this, args);
    };
  }`);
  await page.click("Save poster");
  await page.waitFor("typeof finishSaving", "function");
  await restartGraphics(page, () => page.run("finishSaving()"));
  await page.waitFor(`${ringmaster}.startsWith("Roll up!")`, false);
  assert.deepEqual(await page.run(`[${ringmaster}, downloads]`), [
    "The press has jammed. This browser couldn't make the picture.",
    0,
  ]);
}

await visit("quit", neverSavesAWipedPicture, flags);
