// Follows a chant through double clicks, or on a phone double taps, at a person's pace.
import assert from "node:assert/strict";
import {
  chanting, clock, difficulty, expectSpaceSings, playQuarters, readChant, teaching, texts, win,
  writeNotes,
} from "./game.mjs";
import { waitOutDoubleClick } from "./steps.mjs";

async function click(tab, label, { times = 1, gapMs = 120, across = 0.5 } = {}) {
  await waitOutDoubleClick();
  await tab.clickRun(Array(times).fill(await tab.pointOn(label, across)), gapMs);
}

export const doubleClick = (tab, label, options) => click(tab, label, { times: 2, ...options });

async function expectClockWaits(tab) {
  await playQuarters(tab, 5);
  assert.equal(await clock(tab), "0:00");
}

export const winAndChant = (width, height) => async (tab) => {
  await tab.resize(width, height);
  await win(tab);
  await doubleClick(tab, "Teach a chant");
  assert.deepEqual(await texts(tab, ".chant .state"), ["0 of 8 notes"]);
  await expectSpaceSings(tab);
  await writeNotes(tab, 6);

  for (const [across, gapMs] of [[0.05, 120], [0.05, 300], [0.5, 120], [0.95, 120]]) {
    await doubleClick(tab, "Sing it back", { gapMs });
    await expectSpaceSings(tab);
    assert.deepEqual(await readChant(tab), chanting(6));
    await doubleClick(tab, "Stop", { across, gapMs });
    await expectSpaceSings(tab);
    assert.deepEqual(await readChant(tab), teaching(6));
  }

  await doubleClick(tab, "Undo");
  await expectSpaceSings(tab);
  assert.deepEqual(await readChant(tab), teaching(4));

  await doubleClick(tab, "Take on the League");
  assert.equal(await difficulty(tab), "League");
  await expectClockWaits(tab);
  await expectSpaceSings(tab);

  await click(tab, "Restart");
  await click(tab, "How to play");
  await doubleClick(tab, "Back to the stands");
  assert.deepEqual(await texts(tab, "dialog"), []);
  await expectClockWaits(tab);
  await expectSpaceSings(tab);
};
