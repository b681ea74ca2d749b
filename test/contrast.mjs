#!/usr/bin/env node
// Looks at the page in a light and a dark high-contrast theme. A page test can't force its colors.
import assert from "node:assert/strict";
import { setTimeout as sleep } from "node:timers/promises";
import { difference, visit } from "./chromium.mjs";

// A mark may lie this many pixels outside what it marks.
const margin = 5;

// To be plain, a mark has to change this many pixels by over a third of the way from black to white.
const isPlain = (a, b) => difference(a, b, 85) * (a.length / 4) >= 200;

// A button's colors take a moment to change.
async function look(page, selector, margin) {
  await sleep(300);
  return page.look(selector, margin);
}

const middlesOfInks = async (page) =>
  (await look(page, ".inks button", -12)).map((pixels) => pixels.toString("hex"));

// Which of the elements look plainly different after a step, by their places on the page.
async function changedBy(page, selector, step) {
  const before = await look(page, selector, margin);
  await step();
  const after = await look(page, selector, margin);
  return [...before.keys()].filter((i) => isPlain(before[i], after[i]));
}

async function showsTheInksAndTheStop(page, usualInks) {
  assert.deepEqual(await middlesOfInks(page), usualInks, "each ink should show its own color");
  const dip = (ink) => page.run(`document.querySelector("[aria-label=${ink}]").click()`);
  assert.deepEqual(await changedBy(page, ".inks button", () => dip("Teal")), [0, 3]);
  await dip("Crimson");

  const current = `[...document.querySelectorAll(".stop")].findIndex(it => it.ariaCurrent === "step")`;
  const first = await changedBy(page, ".stop", () => page.click("Follow a cell"));
  assert.deepEqual(first, [await page.run(current)], "just the current stop should be marked");
  const moved = await changedBy(page, ".stop", async () => {
    await page.click("Play");
    await page.waitFor(`${current} !== ${first[0]}`, true);
    await page.click("Pause");
  });
  assert.deepEqual(new Set(moved), new Set([first[0], await page.run(current)]));
  await page.click("Lights up");
}

// Every state that the page shows by its styles alone, with what turns it on or off for an element.
const states = {
  "[aria-pressed]": (it, isOn) => (it.ariaPressed = isOn),
  "[aria-current]": (it, isOn) => (it.ariaCurrent = isOn && "step"),
  "[aria-disabled]": (it, isOn) => (it.ariaDisabled = isOn),
  "[role=switch]": (it, isOn) => (it.checked = isOn),
  ".nib": (it, isOn) => it.classList.toggle("down", isOn),
};

async function showsEveryState(page) {
  // This brings out the nib, at its widest.
  await page.run(`document.querySelector(".poster").focus()`);
  await page.tell("Input.dispatchKeyEvent", { type: "keyDown", key: "3" });
  await page.waitFor(`document.querySelector(".nib") !== null`, true);
  for (const [selector, turn] of Object.entries(states)) {
    const all = `[...document.querySelectorAll("${selector}")]`;
    const turnAll = (isOn) => page.run(`${all}.forEach(it => (${turn})(it, ${isOn}))`);
    await turnAll(false);
    const changed = await changedBy(page, selector, () => turnAll(true));
    assert.equal(changed.length, await page.run(`${all}.length`), `each ${selector} should show`);
  }
}

async function forceColors(page, theme) {
  const features = [
    { name: "forced-colors", value: "active" },
    { name: "prefers-color-scheme", value: theme },
  ];
  await page.tell("Emulation.setEmulatedMedia", { features });
}

await visit("quit", async (page) => {
  for (const button of ["Lion", "Pause"]) await page.click(button);
  const usualInks = await middlesOfInks(page);
  assert.equal(new Set(usualInks).size, 7);

  // The second check meddles with the page's elements, so it comes last.
  for (const check of [showsTheInksAndTheStop, showsEveryState]) {
    for (const theme of ["light", "dark"]) {
      await forceColors(page, theme);
      await check(page, usualInks);
    }
  }
});
