#!/usr/bin/env node
// Double-clicks the built page's buttons, at a person's pace.
import assert from "node:assert/strict";
import { doubleClick, winAndChant } from "./support/doubles.mjs";
import { crowd12, expectSpaceSings, noteSung, playQuarters } from "./support/game.mjs";
import { browser, test, waitOutDoubleClick } from "./support/steps.mjs";

await test("after a double click, Space sings and the chant is kept", winAndChant(1280, 720), crowd12);

// A longer seed pushes "Share" into the right end of the place that "New crowd" had.
const clickSlowly = async (tab) => {
  await tab.resize(1280, 720);
  await doubleClick(tab, "New crowd", { across: 0.9, gapMs: 700 });
  await expectSpaceSings(tab);
  assert.doesNotMatch(await tab.evaluate("document.body.innerText"), /link/i);
};
await test("a slow double click works only its own button too", clickSlowly, crowd12);

const tapSeatAtOnce = async (tab) => {
  await tab.resize(1280, 720);
  await tab.click("How to play");
  await waitOutDoubleClick();
  await tab.clickRun([await tab.pointOn("Back to the stands")], 0);
  await tab.clickRun([{ x: 480, y: 160 }], 0);
  await playQuarters(tab, 1);
  assert.equal(await noteSung(tab), "D");
};
await test("a quick click on a seat that's somewhere else still sings", tapSeatAtOnce, crowd12);

await browser.close();
