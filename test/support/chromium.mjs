// Serves the built site, and drives Chromium itself, for what a page test can't do to its browser.
import assert from "node:assert/strict";
import { spawn, spawnSync } from "node:child_process";
import { once } from "node:events";
import fs from "node:fs";
import http from "node:http";
import os from "node:os";
import path from "node:path";
import { setTimeout as sleep } from "node:timers/promises";
import { isDeepStrictEqual } from "node:util";

const { SITE, SKIP_FILE, STET_NO_BROWSER_SANDBOX, CHROME_PATH = "chromium" } = process.env;
if (spawnSync(CHROME_PATH, ["--version"]).error) {
  fs.writeFileSync(SKIP_FILE, "Chromium wasn't found on PATH, or by CHROME_PATH.");
  process.exit(0);
}

const types = { ".html": "text/html", ".js": "text/javascript", ".css": "text/css" };
const server = http.createServer((request, response) => {
  const file = path.join(SITE, request.url === "/" ? "index.html" : request.url);
  response.setHeader("content-type", types[path.extname(file)] ?? "application/octet-stream");
  fs.readFile(file, (error, body) => response.writeHead(error ? 404 : 200).end(body));
});
await once(server.listen(0, "127.0.0.1").unref(), "listening");

const profiles = fs.mkdtempSync(path.join(os.tmpdir(), "one-more-scratch-"));
process.on("exit", () => fs.rmSync(profiles, { recursive: true, maxRetries: 5 }));

// A folder for all that a browser keeps. It's empty, or else a copy of another.
export function newProfile(original) {
  const profile = fs.mkdtempSync(path.join(profiles, "profile-"));
  if (original) fs.cpSync(original, profile, { recursive: true, verbatimSymlinks: true });
  return profile;
}

// Starts a browser with a blank tab, takes the steps, and then kills it with no warning.
export async function visitAndCrash(profile, steps) {
  const flags = ["--headless", "--remote-debugging-pipe", `--user-data-dir=${profile}`];
  if (STET_NO_BROWSER_SANDBOX === "1") flags.push("--no-sandbox");
  const stdio = ["ignore", "ignore", "ignore", "pipe", "pipe"];
  const browser = spawn(CHROME_PATH, flags, { detached: true, stdio });
  const stuck = sleep(120_000, null, { ref: false }).then(() => assert.fail("Chromium is stuck."));
  try {
    const send = commandSender(browser.stdio[3], browser.stdio[4]);
    await Promise.race([openTab(send).then(steps), stuck]);
  } finally {
    process.kill(-browser.pid, "SIGKILL");
    await once(browser, "exit");
  }
}

// The DevTools protocol sends JSON messages, each of which ends with a zero byte.
function commandSender(input, output) {
  const waiting = [];
  let unread = "";
  output.on("data", (bytes) => {
    const messages = (unread + bytes).split("\0");
    unread = messages.pop();
    for (const { id, result } of messages.map((text) => JSON.parse(text))) waiting[id]?.(result);
  });

  return (method, params, sessionId) =>
    new Promise((resolve) => {
      const id = waiting.push(resolve) - 1;
      input.write(`${JSON.stringify({ id, method, params, sessionId })}\0`);
    });
}

async function openTab(send) {
  const { targetId } = await send("Target.createTarget", { url: "about:blank" });
  const { sessionId } = await send("Target.attachToTarget", { targetId, flatten: true });
  const tab = {
    send: (method, params) => send(method, params, sessionId),
    visit: (link = "") =>
      tab.send("Page.navigate", { url: `http://127.0.0.1:${server.address().port}/${link}` }),

    // Calls a function in the page, so it can only use its arguments and the page's globals.
    async run(code, ...args) {
      const expression = `(${code})(...${JSON.stringify(args)})`;
      const options = { expression, returnByValue: true, awaitPromise: true };
      return (await tab.send("Runtime.evaluate", options))?.result.value;
    },
    async press(keys) {
      for (const key of keys.split(" ")) {
        await tab.send("Input.dispatchKeyEvent", { type: "keyDown", key });
      }
    },
    async click(label) {
      const find = (label) => {
        const buttons = [...document.querySelectorAll("button:enabled")];
        const button = buttons.find((it) => it.textContent === label);
        button?.click();
        return button !== undefined;
      };

      assert.ok(await tab.run(find, label), `No button says "${label}".`);
    },
    texts: (selector) =>
      tab.run((it) => [...document.querySelectorAll(it)].map((one) => one.textContent), selector),
    expectWords: (words) => expectSoon(() => tab.texts("#readings .word"), words.split(" ")),
    async cutAll(words) {
      for (const word of words.split(" ")) {
        await tab.press([...word.toLowerCase(), "Enter"].join(" "));
        await expectSoon(async () => (await tab.texts("#readings .word")).includes(word), true);
      }
    },
  };

  return tab;
}

export async function expectSoon(ask, expected) {
  const deadline = Date.now() + 30_000;
  while (!isDeepStrictEqual(await ask(), expected) && Date.now() < deadline) await sleep(100);
  assert.deepEqual(await ask(), expected);
}
