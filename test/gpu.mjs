// Runs the page on a GPU whose restart can be forced, for the scripts beside this file.
import { setTimeout as sleep } from "node:timers/promises";

// These put the canvases on a GPU, which is drawn in software.
export const flags = [
  "--enable-gpu",
  "--use-gl=angle",
  "--use-angle=swiftshader",
  "--enable-unsafe-swiftshader",
  "--ignore-gpu-blocklist",
  "--enable-gpu-rasterization",
];

// That GPU is slow, so the window is small.
export const size = [700, 400];

// In milliseconds.
const timeToRepaint = 2000;

// Returns when the page has had its time since the browser gave back the last canvas.
export async function restartGraphics(page, meanwhile = () => {}) {
  await page.run(`{
    window.lost = new Set();
    window.isBack = false;
    for (const canvas of document.querySelectorAll("canvas")) {
      canvas.oncontextlost = () => lost.add(canvas);
      canvas.oncontextrestored = () => (isBack = lost.delete(canvas) && lost.size === 0);
    }
  }`);
  await page.send("Browser.crashGpuProcess");
  await page.waitFor("isBack || lost.size > 0", true);
  await meanwhile();
  await page.waitFor("isBack", true);
  await sleep(timeToRepaint);
}
