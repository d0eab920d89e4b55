#!/usr/bin/env node
// Double-clicks and double-taps the built page's buttons, at a person's pace.
import assert from "node:assert/strict";
import {
  chanting, clock, crowd12, difficulty, expectSpaceSings, noteSung, playQuarters, readChant,
  teaching, texts, win, writeNotes,
} from "./support/game.mjs";
import { browser, northSeat, test, waitOutDoubleClick } from "./support/steps.mjs";

async function click(tab, label, { times = 1, gapMs = 120, across = 0.5 } = {}) {
  await waitOutDoubleClick();
  await tab.clickRun(Array(times).fill(await tab.pointOn(label, across)), gapMs);
}

const doubleClick = (tab, label, options) => click(tab, label, { times: 2, ...options });

async function expectClockWaits(tab) {
  await playQuarters(tab, 5);
  assert.equal(await clock(tab), "0:00");
}

const winAndChant = (width, height) => async (tab) => {
  await tab.resize(width, height);
  await win(tab);
  await doubleClick(tab, "Teach a chant");
  assert.deepEqual(await texts(tab, ".chant .state"), ["0 of 8 notes"]);
  await expectSpaceSings(tab);
  await writeNotes(tab, 6);

  for (const [across, gapMs] of [[0.05, 120], [0.05, 300], [0.5, 120], [0.95, 120]]) {
    await doubleClick(tab, "Sing it back", { gapMs });
    await expectSpaceSings(tab);
    assert.deepEqual(await readChant(tab), chanting(6));
    await doubleClick(tab, "Stop", { across, gapMs });
    await expectSpaceSings(tab);
    assert.deepEqual(await readChant(tab), teaching(6));
  }

  await doubleClick(tab, "Undo");
  await expectSpaceSings(tab);
  assert.deepEqual(await readChant(tab), teaching(4));

  await doubleClick(tab, "Take on the League");
  assert.equal(await difficulty(tab), "League");
  await expectClockWaits(tab);
  await expectSpaceSings(tab);

  await click(tab, "Restart");
  await click(tab, "How to play");
  await doubleClick(tab, "Back to the stands");
  assert.deepEqual(await texts(tab, "dialog"), []);
  await expectClockWaits(tab);
  await expectSpaceSings(tab);
};
await test("after a double click, Space sings and the chant is kept", winAndChant(1280, 720), crowd12);
await test("the same goes for a double tap", winAndChant(390, 800), { ...crowd12, isPhone: true });

// A longer seed pushes "Share" into the right end of the place that "New crowd" had.
const clickSlowly = async (tab) => {
  await tab.resize(1280, 720);
  await doubleClick(tab, "New crowd", { across: 0.9, gapMs: 700 });
  await expectSpaceSings(tab);
  assert.doesNotMatch(await tab.evaluate("document.body.innerText"), /link/i);
};
await test("a slow double click works only its own button too", clickSlowly, crowd12);

const tapSeatAtOnce = async (tab) => {
  await tab.resize(1280, 720);
  await tab.click("How to play");
  await waitOutDoubleClick();
  await tab.clickRun([await tab.pointOn("Back to the stands")], 0);
  await tab.clickRun([{ x: 480, y: 160 }], 0);
  await playQuarters(tab, 1);
  assert.equal(await noteSung(tab), "D");
};
await test("a quick click on a seat that's somewhere else still sings", tapSeatAtOnce, crowd12);

const tapToStartTwice = async (tab) => {
  await tab.resize(390, 800);
  await tab.clickRun(Array(2).fill(await tab.pointInStadium(northSeat)), 120);
  await playQuarters(tab, 1);
  assert.equal(await noteSung(tab), "D");
};
await test(`a second tap on "Tap to start" sings`, tapToStartTwice, { ...crowd12, isPhone: true });

await browser.close();
