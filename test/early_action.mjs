#!/usr/bin/env node
// After a crash, the latest tiles come back a moment after the page opens. This acts before they
// have, and expects them to come back all the same.
import assert from "node:assert/strict";
import { setTimeout as sleep } from "node:timers/promises";
import { expectSoon, newProfile, visitAndCrash } from "./support/chromium.mjs";

const crashed = newProfile();
await visitAndCrash(crashed, async (tab) => {
  await tab.visit();
  await tab.expectWords("FOX");
  await tab.press("p Enter");
  await tab.expectWords("FOX POX");

  // Chromium writes localStorage to disk five seconds after a change, and then rests for a minute.
  await sleep(7000);
  await tab.click("AFT 1 of 5");
  await tab.expectWords("AFT");
  await tab.press("a p t Enter a r t Enter c a r t Enter h e a r t Enter");
  await tab.expectWords("AFT APT ART CART HEART");
  await sleep(10_000);
});

async function expectAftIsWhole(tab) {
  await expectSoon(() => tab.texts("#shelf header p"), ["1 of 18 tiles have their longest chain"]);
  await tab.click("AFT 5 of 5");
  await tab.expectWords("AFT APT ART CART HEART");
}

async function cutWhileLoading(slowdown, delay) {
  await visitAndCrash(newProfile(crashed), async (tab) => {
    await tab.send("Emulation.setCPUThrottlingRate", { rate: slowdown });
    await tab.visit();
    await Promise.all([
      sleep(delay).then(() => tab.press("b")),
      sleep(delay + 150).then(() => tab.press("Enter")),
    ]);

    await tab.send("Emulation.setCPUThrottlingRate", { rate: 1 });
    await expectAftIsWhole(tab);
    assert.match((await tab.texts("#shelf li"))[0], /^FOX [23] of 4$/);
  });
}

await cutWhileLoading(1, 150);
await cutWhileLoading(6, 500);
await cutWhileLoading(6, 1500);
