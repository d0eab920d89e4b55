#!/usr/bin/env node
// Reads the ladder's colors from the built page, since a page test can't see a style sheet's.
import assert from "node:assert/strict";
import { browser, sing, test, waitFor } from "./support/steps.mjs";

const channels = (color) => color.match(/[\d.]+/g).map(Number);
const opacity = (color) => channels(color)[3] ?? 1;

// These two are as the accessibility guidelines, WCAG, define them.
function luminance(color) {
  const [red, green, blue] = channels(color)
    .map((channel) => channel / 255)
    .map((share) => (share <= 0.04045 ? share / 12.92 : ((share + 0.055) / 1.055) ** 2.4));
  return 0.2126 * red + 0.7152 * green + 0.0722 * blue;
}

const contrast = (light, dark) => (luminance(light) + 0.05) / (luminance(dark) + 0.05);

await test("the fans show through the ladder, and every note on it can be read", async (tab) => {
  await sing(tab);
  await waitFor(tab, "the ladder", `document.querySelector(".rung") !== null`);
  const rungs = await tab.evaluate(`[...document.querySelectorAll(".rung:not(.current) b")]
    .map((name) => ({
      note: name.textContent,
      ink: getComputedStyle(name).color,
      paper: getComputedStyle(name).backgroundColor,
      backing: getComputedStyle(name.parentElement).backgroundColor,
      share: name.offsetWidth / name.parentElement.offsetWidth,
    }))`);
  assert.equal(rungs.length, 12);
  for (const { note, ink, paper, backing, share } of rungs) {
    assert(opacity(backing) <= 0.2, `${note}'s rung has a backing of ${backing}`);
    assert(share <= 1 / 3, `${note}'s name covers ${share} of its rung`);
    assert(opacity(paper) === 1 && contrast(ink, paper) >= 4.5, `${note} is ${ink} on ${paper}`);
  }
});

await browser.close();
