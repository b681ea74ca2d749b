// Serves the built page and drives it in a real Chromium, for the scripts beside this file.
// `stet test --scripts` runs those, and gives them the SITE.
import assert from "node:assert/strict";
import { spawn } from "node:child_process";
import { once } from "node:events";
import { mkdtempSync, rmSync } from "node:fs";
import { readFile } from "node:fs/promises";
import { createServer } from "node:http";
import { tmpdir } from "node:os";
import { extname, join } from "node:path";
import { setTimeout as sleep } from "node:timers/promises";
import { isDeepStrictEqual } from "node:util";

const { SITE, CHROME_PATH = "chromium" } = process.env;
const types = { ".html": "text/html", ".css": "text/css", ".js": "text/javascript" };

// In milliseconds.
const patience = 30_000;

// An expression for the page to work out.
export const ringmaster = `document.querySelector(".ringmaster").textContent`;

const server = createServer(async (request, response) => {
  const file = join(SITE, request.url === "/" ? "index.html" : request.url);
  const body = await readFile(file).catch(() => null);
  response.writeHead(body ? 200 : 404, { "content-type": types[extname(file)] ?? "" }).end(body);
}).listen(0, "127.0.0.1").unref();
await once(server, "listening");

// All of a script's visits share this.
const profile = mkdtempSync(join(tmpdir(), "circus-"));
process.on("exit", () => rmSync(profile, { recursive: true, maxRetries: 5 }));

// Returns a function that sends Chromium a DevTools command, and waits for its result.
function connect(chromium) {
  const [, , , commands, replies] = chromium.stdio;

  // A kill may reset these. At any other time, the next command fails for want of an answer.
  for (const pipe of [commands, replies]) pipe.on("error", () => {});

  const waiting = [];
  let unread = "";
  replies.setEncoding("utf8").on("data", (text) => {
    const messages = (unread + text).split("\0");
    unread = messages.pop();
    for (const reply of messages.map((message) => JSON.parse(message))) waiting[reply.id]?.(reply);
  });

  return (method, params, sessionId) =>
    new Promise((resolve, reject) => {
      const id = waiting.length;
      waiting.push(({ error, result }) => (error ? reject(Error(error.message)) : resolve(result)));
      setTimeout(() => reject(Error(`${method} got no answer`)), patience).unref();
      commands.write(JSON.stringify({ id, method, params, sessionId }) + "\0");
    });
}

// This runs in the page, which can decode a PNG. It gives each part's pixels, four bytes apiece.
async function cutOut(png, selector, margin) {
  const screen = await createImageBitmap(new Blob([Uint8Array.fromBase64(png)]));
  const pen = new OffscreenCanvas(screen.width, screen.height).getContext("2d", {
    willReadFrequently: true,
  });
  pen.drawImage(screen, 0, 0);
  return [...document.querySelectorAll(selector)].map((element) => {
    const { x, y, width, height } = element.getBoundingClientRect();
    const part = pen.getImageData(x - margin, y - margin, width + 2 * margin, height + 2 * margin);
    return new Uint8Array(part.data).toBase64();
  });
}

// The fraction of two pictures' pixels in which a color differs by more than `step`, out of 255.
export function difference(a, b, step) {
  assert.equal(a.length, b.length);
  let count = 0;
  for (let at = 0; at < a.length; at += 4) {
    if ([0, 1, 2].some((color) => Math.abs(a[at + color] - b[at + color]) > step)) count += 1;
  }

  return count / (a.length / 4);
}

async function openCircus(send) {
  const { targetId } = await send("Target.createTarget", { url: "about:blank" });
  const { sessionId } = await send("Target.attachToTarget", { targetId, flatten: true });
  const tell = (method, params) => send(method, params, sessionId);
  const run = async (expression) =>
    (await tell("Runtime.evaluate", { expression, returnByValue: true, awaitPromise: true })).result
      .value;

  async function waitFor(expression, wanted) {
    const deadline = Date.now() + patience;
    while (!isDeepStrictEqual(await run(expression), wanted) && Date.now() < deadline) {
      await sleep(20);
    }

    assert.deepEqual(await run(expression), wanted);
  }

  const resize = (width, height) =>
    tell("Emulation.setDeviceMetricsOverride", { width, height, deviceScaleFactor: 1, mobile: false });

  await resize(1280, 800);
  await tell("Page.navigate", { url: `http://127.0.0.1:${server.address().port}/` });
  const poster = `document.querySelector(".poster")`;
  const banner = `document.querySelector(".printer input")`;
  return {
    send,
    tell,
    run,
    waitFor,
    resize,
    expect: (vessels, words) =>
      waitFor(`[${poster}?.ariaLabel, ${banner}?.value]`, [
        `A circus poster with ${vessels} vessels`,
        words,
      ]),
    async click(label) {
      const buttons = `[...document.querySelectorAll("button")]`;
      const button = `${buttons}.find(it => it.textContent === "${label}")`;
      await waitFor(`${button}?.matches("[aria-disabled=true]")`, false);
      await run(`${button}.click()`);
    },
    async letter(text) {
      await run(`${banner}.select()`);
      await tell("Input.insertText", { text });
    },
    // What the screen shows of each element that matches, and of a margin round it.
    async look(selector, margin = 0) {
      const { data } = await tell("Page.captureScreenshot");
      const parts = await run(`(${cutOut})("${data}", ${JSON.stringify(selector)}, ${margin})`);
      return parts.map((part) => Buffer.from(part, "base64"));
    },
  };
}

// Starts Chromium, takes the steps on the page, and then ends with a "quit" or a "crash".
export async function visit(ending, steps, flags = []) {
  const chromium = spawn(
    CHROME_PATH,
    ["--headless", "--no-sandbox", "--remote-debugging-pipe", `--user-data-dir=${profile}`, ...flags],
    { detached: true, stdio: ["ignore", "ignore", "ignore", "pipe", "pipe"] },
  );
  const exited = once(chromium, "exit");
  const send = connect(chromium);
  try {
    await steps(await openCircus(send));
    if (ending === "quit") await Promise.race([exited, send("Browser.close").then(() => exited)]);
  } finally {
    if (chromium.exitCode === null) process.kill(-chromium.pid, "SIGKILL");
    await exited;
  }
}
