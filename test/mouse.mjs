#!/usr/bin/env node
// Drags across bare paper with each of a mouse's buttons. A page test can drag only with the left.
import assert from "node:assert/strict";
import { ringmaster, visit } from "./chromium.mjs";

const words = "200 red cells ★ one heart ★ no intermission";

// The bit for each button that's held.
const bits = { left: 1, right: 2, middle: 4 };

// Returns once the page has had a frame in which to show what came of it.
async function drag(page, button) {
  const send = (type, x, buttons) =>
    page.tell("Input.dispatchMouseEvent", { type, x, y: 300, button, buttons, clickCount: 1 });

  await send("mousePressed", 100, bits[button]);
  for (const x of [150, 200, 250]) await send("mouseMoved", x, bits[button]);
  await send("mouseReleased", 250, 0);
  await page.run("new Promise(requestAnimationFrame)");
}

await visit("quit", async (page) => {
  await page.expect(0, words);
  const welcome = await page.run(ringmaster);
  for (const button of ["right", "middle"]) {
    await drag(page, button);
    await page.expect(0, words);
    assert.equal(await page.run(ringmaster), welcome);
  }

  await drag(page, "left");
  await page.waitFor(`document.querySelector(".poster").ariaLabel`, "A circus poster with 1 vessel");
});
