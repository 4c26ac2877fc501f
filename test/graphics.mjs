#!/usr/bin/env node
// Has the browser restart its graphics, which wipes every canvas, and expects each one to come back
// with just the pixels that it had.
import assert from "node:assert/strict";
import { expectSoon, newProfile, visitAndCrash } from "./support/chromium.mjs";

// A hash of each canvas, which is 0 if it's blank. Reading a canvas itself would make Chromium take
// it off the GPU, so this reads a copy.
function hashCanvases() {
  return [...document.querySelectorAll("canvas")].map((canvas) => {
    const { width, height } = canvas;
    const pen = new OffscreenCanvas(width, height).getContext("2d", { willReadFrequently: true });
    pen.drawImage(canvas, 0, 0);
    const pixels = new Uint32Array(pen.getImageData(0, 0, width, height).data.buffer);
    return pixels.reduce((hash, pixel) => (Math.imul(hash, 31) + pixel) | 0, 0);
  });
}

function countLosses() {
  window.losses = 0;
  for (const canvas of document.querySelectorAll("canvas")) {
    canvas.addEventListener("contextlost", () => window.losses++, { once: true });
  }
}

// There's the bench, the shelf's 18, and one of "Your tiles".
const canvasCount = 20;

async function expectToOutlastARestart(tab) {
  const countPainted = async () => (await tab.run(hashCanvases)).filter((hash) => hash).length;
  await expectSoon(countPainted, canvasCount);
  const pictures = await tab.run(hashCanvases);
  const saved = await tab.run(() => ({ ...localStorage }));

  await tab.run(countLosses);
  await tab.send("Browser.crashGpuProcess");
  await expectSoon(() => tab.run(() => losses), canvasCount);
  await expectSoon(() => tab.run(hashCanvases), pictures);
  assert.deepEqual(await tab.run(() => ({ ...localStorage })), saved);
}

await visitAndCrash(newProfile(), async (tab) => {
  const tallScreen = { width: 1280, height: 1600, deviceScaleFactor: 1, mobile: false };
  await tab.send("Emulation.setDeviceMetricsOverride", tallScreen);

  // A word is then cut all at once, so a picture only changes when something's pressed.
  const features = [{ name: "prefers-reduced-motion", value: "reduce" }];
  await tab.send("Emulation.setEmulatedMedia", { features });

  await tab.visit("#1-2e4341542e");
  await tab.expectWords("CAT");
  await tab.cutAll("CATS");
  await tab.click("FOX 1 of 4");
  await tab.cutAll("POX");
  await tab.press("b");
  await expectToOutlastARestart(tab);

  await tab.press("Escape");
  await tab.cutAll("EPOXY");
  await tab.click("Try again");
  await tab.click("View best tile");
  await tab.click("POX");
  await expectToOutlastARestart(tab);
});
