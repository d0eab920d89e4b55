#!/usr/bin/env node
// Holds each of the mouse's buttons on the built page, since a page test can hold only the left.
import assert from "node:assert/strict";
import {
  clock, crowd12, leadersMarker, markerAt, noteSung, playQuarters,
} from "./support/game.mjs";
import { browser, northSeat, test } from "./support/steps.mjs";

const holdEachButton = async (tab) => {
  for (const button of ["right", "middle"]) {
    await tab.holdMouse(button, northSeat, async () => {
      for (let quarter = 0; quarter < 6; quarter++) {
        await playQuarters(tab, 1);
        assert.equal(await noteSung(tab), null, `the ${button} button sang`);
      }
    });
    assert.equal(await leadersMarker(tab), markerAt.south);
    assert.equal(await clock(tab), "0:00");
  }

  await tab.holdMouse("left", northSeat, async () => {
    await playQuarters(tab, 1);
    assert.equal(await noteSung(tab), "D");
    assert.equal(await leadersMarker(tab), markerAt.north);
  });
};
await test("only the left button sings, or moves the leader", holdEachButton, crowd12);

await browser.close();
