#!/usr/bin/env node
// Has the browser restart its graphics, which wipes every canvas, and expects the tiles back.
import assert from "node:assert/strict";
import { expectSoon, newProfile, visitAndCrash } from "./support/chromium.mjs";

// Reading a canvas itself would make Chromium take it off the GPU, so this reads a copy.
function countPainted() {
  return [...document.querySelectorAll("canvas")].filter((canvas) => {
    const pen = new OffscreenCanvas(1, 1).getContext("2d", { willReadFrequently: true });
    pen.drawImage(canvas, 0, 0, 1, 1);
    return pen.getImageData(0, 0, 1, 1).data[3] > 0;
  }).length;
}

function countLosses() {
  window.losses = 0;
  document.addEventListener("contextlost", () => window.losses++, { capture: true });
}

await visitAndCrash(newProfile(), async (tab) => {
  const tallScreen = { width: 1280, height: 1600, deviceScaleFactor: 1, mobile: false };
  await tab.send("Emulation.setDeviceMetricsOverride", tallScreen);
  await tab.visit("#1-2e4341542e");
  await tab.expectWords("CAT");
  await tab.cutAll("CATS");
  await tab.click("FOX 1 of 4");
  await tab.cutAll("POX");
  await tab.press("b");
  await expectSoon(() => tab.run(countPainted), 20);
  const saved = await tab.run(() => ({ ...localStorage }));

  await tab.run(countLosses);
  await tab.send("Browser.crashGpuProcess");
  await expectSoon(() => tab.run(() => losses), 20);
  await expectSoon(() => tab.run(countPainted), 20);
  assert.deepEqual(await tab.run(() => ({ ...localStorage })), saved);
});
