#!/usr/bin/env node
// Finishes a tile, kills the browser, and expects the tile to be there afterward. A page test can't
// kill its browser, so this drives Chromium itself.
import assert from "node:assert/strict";
import { spawn, spawnSync } from "node:child_process";
import { once } from "node:events";
import fs from "node:fs";
import http from "node:http";
import os from "node:os";
import path from "node:path";
import { setTimeout as sleep } from "node:timers/promises";

const { SITE, SKIP_FILE, STET_NO_BROWSER_SANDBOX, CHROME_PATH = "chromium" } = process.env;
if (spawnSync(CHROME_PATH, ["--version"]).error) {
  fs.writeFileSync(SKIP_FILE, "Chromium wasn't found on PATH, or by CHROME_PATH.");
  process.exit(0);
}

const types = { ".html": "text/html", ".js": "text/javascript", ".css": "text/css" };
const server = http.createServer((request, response) => {
  const file = path.join(SITE, request.url === "/" ? "index.html" : request.url);
  response.setHeader("content-type", types[path.extname(file)] ?? "application/octet-stream");
  fs.readFile(file, (error, body) => response.writeHead(error ? 404 : 200).end(body));
});

// Opens the game, takes the steps, and then kills the browser with no warning.
async function visitAndCrash(profile, steps) {
  const flags = ["--headless", "--remote-debugging-pipe", `--user-data-dir=${profile}`];
  if (STET_NO_BROWSER_SANDBOX === "1") flags.push("--no-sandbox");
  const stdio = ["ignore", "ignore", "ignore", "pipe", "pipe"];
  const browser = spawn(CHROME_PATH, flags, { detached: true, stdio });
  const stuck = sleep(120_000, null, { ref: false }).then(() => assert.fail("Chromium is stuck."));
  try {
    const send = commandSender(browser.stdio[3], browser.stdio[4]);
    await Promise.race([openGame(send).then(steps), stuck]);
  } finally {
    process.kill(-browser.pid, "SIGKILL");
    await once(browser, "exit");
  }
}

// The DevTools protocol sends JSON messages, each of which ends with a zero byte.
function commandSender(input, output) {
  const waiting = [];
  let unread = "";
  output.on("data", (bytes) => {
    const messages = (unread + bytes).split("\0");
    unread = messages.pop();
    for (const { id, result } of messages.map((text) => JSON.parse(text))) waiting[id]?.(result);
  });

  return (method, params, sessionId) =>
    new Promise((resolve) => {
      const id = waiting.push(resolve) - 1;
      input.write(`${JSON.stringify({ id, method, params, sessionId })}\0`);
    });
}

async function openGame(send) {
  const url = `http://127.0.0.1:${server.address().port}/`;
  const { targetId } = await send("Target.createTarget", { url });
  const { sessionId } = await send("Target.attachToTarget", { targetId, flatten: true });
  const expression = `[...document.querySelectorAll("#readings .word")].map((it) => it.textContent)`;
  const words = async () => {
    const reply = await send("Runtime.evaluate", { expression, returnByValue: true }, sessionId);
    return reply?.result.value?.join(" ");
  };

  return {
    async press(keys) {
      for (const key of keys.split(" ")) {
        await send("Input.dispatchKeyEvent", { type: "keyDown", key }, sessionId);
      }
    },
    async expectWords(expected) {
      const deadline = Date.now() + 30_000;
      while ((await words()) !== expected && Date.now() < deadline) await sleep(100);
      assert.equal(await words(), expected);
    },
  };
}

await once(server.listen(0, "127.0.0.1"), "listening");
const profile = fs.mkdtempSync(path.join(os.tmpdir(), "one-more-scratch-"));
try {
  await visitAndCrash(profile, async (game) => {
    await game.expectWords("FOX");
    await game.press("p Enter");
    await game.expectWords("FOX POX");

    // Chromium writes localStorage to disk five seconds after a change, and then rests for a minute.
    await sleep(7000);
    await game.press("b Enter");
    await game.expectWords("FOX POX BOX");
    await game.press("b o x y Enter");
    await game.expectWords("FOX POX BOX BOXY");
    await sleep(10_000);
  });
  await visitAndCrash(profile, (game) => game.expectWords("FOX POX BOX BOXY"));
} finally {
  server.close();
  fs.rmSync(profile, { recursive: true, maxRetries: 5 });
}
