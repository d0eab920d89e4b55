#!/usr/bin/env node
// Double-taps the built page's buttons on a phone, at a person's pace.
import assert from "node:assert/strict";
import { winAndChant } from "./support/doubles.mjs";
import { crowd12, noteSung, playQuarters } from "./support/game.mjs";
import { browser, northSeat, test } from "./support/steps.mjs";

const phone = { ...crowd12, isPhone: true };

await test("after a double tap, Space sings and the chant is kept", winAndChant(390, 800), phone);

const tapToStartTwice = async (tab) => {
  await tab.resize(390, 800);
  await tab.clickRun(Array(2).fill(await tab.pointInStadium(northSeat)), 120);
  await playQuarters(tab, 1);
  assert.equal(await noteSung(tab), "D");
};
await test(`a second tap on "Tap to start" sings`, tapToStartTwice, phone);

await browser.close();
