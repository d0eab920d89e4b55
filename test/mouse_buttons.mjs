#!/usr/bin/env node
// Holds each of the mouse's buttons on the built page, since a page test can hold only the left.
import assert from "node:assert/strict";
import { crowd12, playQuarters, texts } from "./support/game.mjs";
import { browser, test } from "./support/steps.mjs";

const leadersPlace = (tab) =>
  tab.evaluate(`document.querySelector(".leader").getAttribute("transform")`);

const holdEachButton = async (tab) => {
  for (const button of ["right", "middle"]) {
    await tab.holdMouse(button, 0.5, 0.16, async () => {
      for (let quarter = 0; quarter < 6; quarter++) {
        await playQuarters(tab, 1);
        assert.deepEqual(await texts(tab, ".leader.singing"), [], `the ${button} button sang`);
      }
    });
    assert.equal(await leadersPlace(tab), "translate(520 687)");
    assert.equal((await texts(tab, ".scoreboard dd"))[1], "0:00");
  }

  await tab.holdMouse("left", 0.5, 0.16, async () => {
    await playQuarters(tab, 1);
    assert.deepEqual(await texts(tab, ".leader.singing"), ["D"]);
    assert.equal(await leadersPlace(tab), "translate(520 113)");
  });
};
await test("only the left button sings, or moves the leader", holdEachButton, crowd12);

await browser.close();
