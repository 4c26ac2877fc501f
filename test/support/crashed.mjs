// A browser that was killed with AFT's cuts in only one of its stores, so they have to be put back.
import { setTimeout as sleep } from "node:timers/promises";
import { expectSoon, newProfile, visitAndCrash } from "./chromium.mjs";

// These words are cut on FOX first, in good time. It returns the profile that the crash leaves.
export async function crashAfterAft(wordsOnFox) {
  const profile = newProfile();
  await visitAndCrash(profile, async (tab) => {
    await tab.visit();
    await tab.expectWords("FOX");
    await tab.cutAll(wordsOnFox);

    // Chromium writes localStorage to disk five seconds after a change, and then rests for a minute.
    await sleep(7000);
    await tab.click("AFT 1 of 5");
    await tab.expectWords("AFT");
    await tab.cutAll("APT ART CART HEART");
    await sleep(10_000);
  });

  return profile;
}

export async function expectAftIsWhole(tab) {
  await expectSoon(() => tab.texts("#shelf header p"), ["1 of 18 tiles have their longest chain"]);
  await tab.click("AFT 5 of 5");
  await tab.expectWords("AFT APT ART CART HEART");
}
