#!/usr/bin/env node
// Reads the ladder's colors from the built page, since a page test can't see a style sheet's.
import assert from "node:assert/strict";
import { contrast, opacity } from "./support/colors.mjs";
import { browser, sing, test, waitFor } from "./support/steps.mjs";

await test("the fans show through the ladder, and every note on it can be read", async (tab) => {
  await sing(tab);
  await waitFor(tab, "the ladder", `document.querySelector(".rung") !== null`);
  const rungs = await tab.evaluate(`[...document.querySelectorAll(".rung:not(.current) b")]
    .map((name) => ({
      note: name.textContent,
      ink: getComputedStyle(name).color,
      paper: getComputedStyle(name).backgroundColor,
      backing: getComputedStyle(name.parentElement).backgroundColor,
      share: name.offsetWidth / name.parentElement.offsetWidth,
    }))`);
  assert.equal(rungs.length, 12);
  for (const { note, ink, paper, backing, share } of rungs) {
    assert(opacity(backing) <= 0.2, `${note}'s rung has a backing of ${backing}`);
    assert(share <= 1 / 3, `${note}'s name covers ${share} of its rung`);
    assert(opacity(paper) === 1 && contrast(ink, paper) >= 4.5, `${note} is ${ink} on ${paper}`);
  }
});

await browser.close();
