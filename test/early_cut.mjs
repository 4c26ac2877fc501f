#!/usr/bin/env node
// After a crash, the latest tiles come back a moment after the page opens. This cuts before they
// have, and expects them to come back all the same.
import assert from "node:assert/strict";
import { setTimeout as sleep } from "node:timers/promises";
import { newProfile, visitAndCrash } from "./support/chromium.mjs";
import { crashAfterAft, expectAftIsWhole } from "./support/crashed.mjs";

const crashed = await crashAfterAft("POX");

async function cutWhileLoading(slowdown, delay) {
  await visitAndCrash(newProfile(crashed), async (tab) => {
    await tab.send("Emulation.setCPUThrottlingRate", { rate: slowdown });
    await tab.visit();
    await Promise.all([
      sleep(delay).then(() => tab.press("b")),
      sleep(delay + 150).then(() => tab.press("Enter")),
    ]);

    await tab.send("Emulation.setCPUThrottlingRate", { rate: 1 });
    await expectAftIsWhole(tab);
    assert.match((await tab.texts("#shelf li"))[0], /^FOX [23] of 4$/);
  });
}

await cutWhileLoading(1, 150);
await cutWhileLoading(6, 500);
await cutWhileLoading(6, 1500);
