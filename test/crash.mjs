#!/usr/bin/env node
// Finishes a tile, kills the browser, and expects the tile to be there afterward.
import { setTimeout as sleep } from "node:timers/promises";
import { newProfile, visitAndCrash } from "./support/chromium.mjs";

const profile = newProfile();
await visitAndCrash(profile, async (tab) => {
  await tab.visit();
  await tab.expectWords("FOX");
  await tab.press("p Enter");
  await tab.expectWords("FOX POX");

  // Chromium writes localStorage to disk five seconds after a change, and then rests for a minute.
  await sleep(7000);
  await tab.press("b Enter");
  await tab.expectWords("FOX POX BOX");
  await tab.press("b o x y Enter");
  await tab.expectWords("FOX POX BOX BOXY");
  await sleep(10_000);
});

await visitAndCrash(profile, async (tab) => {
  await tab.visit();
  await tab.expectWords("FOX POX BOX BOXY");
});
