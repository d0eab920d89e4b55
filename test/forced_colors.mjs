#!/usr/bin/env node
// Reads the built page's colors under a high-contrast theme, light and dark.
import assert from "node:assert/strict";
import { crowd12, playQuarters } from "./support/game.mjs";
import { browser, test } from "./support/steps.mjs";

const themes = ["light", "dark"];

const colorsOf = (tab, selector) =>
  tab.evaluate(`[...document.querySelectorAll("${selector}")].map((element) => {
    const { color, backgroundColor, boxShadow } = getComputedStyle(element);
    return { html: element.cloneNode().outerHTML, color, backgroundColor, boxShadow };
  })`);

async function expectSameColors(tab, selector) {
  await tab.forceColors(null);
  const usual = await colorsOf(tab, selector);
  assert(usual.length > 0, `there's no ${selector}`);
  for (const theme of themes) {
    await tab.forceColors(theme);
    const forced = await colorsOf(tab, selector);
    usual.forEach((colors, index) => assert.deepEqual(forced[index], colors));
  }
}

const holdSeat = async (tab) => {
  await tab.fingerDown(0.5, 0.16);
  await playQuarters(tab, 8);
  await expectSameColors(tab, ".camps i");
  await expectSameColors(tab, ".ladder .rung, .ladder .rung *");
};
await test("the camps' columns and the ladder keep their colors", holdSeat, crowd12);

await browser.close();
