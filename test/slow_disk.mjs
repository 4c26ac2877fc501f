#!/usr/bin/env node
// After a crash, this holds up the read that brings the latest tiles back, and meanwhile does each
// thing that saves a tile. The tiles have to come back all the same.
import assert from "node:assert/strict";
import { setTimeout as sleep } from "node:timers/promises";
import { newProfile, visitAndCrash } from "./support/chromium.mjs";
import { crashAfterAft, expectAftIsWhole } from "./support/crashed.mjs";

// Only the first database is slow to open, so a page that waits for something else isn't held up.
function holdUpTheDisk() {
  const { open } = IDBFactory.prototype;
  const released = new Promise((resolve) => (window.releaseTheDisk = resolve));
  IDBFactory.prototype.open = function (...args) {
    IDBFactory.prototype.open = open;
    const request = open.apply(this, args);
    const delay = (event) => {
      event.stopImmediatePropagation();
      released.then(() => request.dispatchEvent(new Event("success")));
    };

    request.addEventListener("success", delay, { once: true });
    return request;
  };
}

const crashed = await crashAfterAft("POX EPOXY");

// `words` are those on the bench once the action has taken effect.
async function actEarly(words, act) {
  await visitAndCrash(newProfile(crashed), async (tab) => {
    await tab.send("Page.enable");
    await tab.send("Page.addScriptToEvaluateOnNewDocument", { source: `(${holdUpTheDisk})()` });
    await tab.visit();
    await tab.expectWords("FOX POX EPOXY");
    await sleep(1000);
    await act(tab);
    await sleep(500);
    assert.equal((await tab.texts("#shelf li"))[1], "AFT 1 of 5", "Nothing was held up.");

    await tab.run(() => releaseTheDisk());
    await tab.expectWords(words);
    await expectAftIsWhole(tab);
  });
}

await actEarly("OW LOW", async (tab) => {
  await tab.click("OW 1 of 5");
  await tab.expectWords("OW");
  await tab.press("l o w Enter");
});

await actEarly("FOX", (tab) => tab.click("Try again"));

await actEarly("FOX POX", async (tab) => {
  await tab.click("POX");
  await tab.click("Try again from POX");
});
