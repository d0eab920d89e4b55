#!/usr/bin/env node
// Reads the built page's colors under a high-contrast theme, light and dark.
import assert from "node:assert/strict";
import { contrast } from "./support/colors.mjs";
import { crowd12, playQuarters, win, writeNotes } from "./support/game.mjs";
import { browser, northSeat, press, test } from "./support/steps.mjs";

const themes = ["light", "dark"];

const colorsOf = (tab, selector) =>
  tab.evaluate(`[...document.querySelectorAll("${selector}")].map((element) => {
    const { color, backgroundColor, boxShadow } = getComputedStyle(element);
    return { html: element.cloneNode().outerHTML, color, backgroundColor, boxShadow };
  })`);

async function expectSameColors(tab, selector) {
  await tab.forceColors(null);
  const usual = await colorsOf(tab, selector);
  assert(usual.length > 0, `there's no ${selector}`);
  for (const theme of themes) {
    await tab.forceColors(theme);
    const forced = await colorsOf(tab, selector);
    usual.forEach((colors, index) => assert.deepEqual(forced[index], colors));
  }
}

const holdSeat = async (tab) => {
  await tab.fingerDown(northSeat);
  await playQuarters(tab, 8);
  await expectSameColors(tab, ".camps i");
  await expectSameColors(tab, ".ladder .rung, .ladder .rung *");
};
await test("the camps' columns and the ladder keep their colors", holdSeat, crowd12);

// An element is given its note's color in its own style, so this finds any that's added later.
const inNoteColors = ["[style*='color']", "[style*='color'] *"];

// Gives each element's `ink`, and the first solid background that's behind it.
const inkAndPaper = (tab, selector, ink, from = "element") =>
  tab.evaluate(`[...document.querySelectorAll("${selector}")].map((element) => {
    let behind = ${from};
    const paper = () => getComputedStyle(behind).backgroundColor;
    while (paper().startsWith("rgba") && behind.parentElement) behind = behind.parentElement;
    const hasWords = [...element.childNodes].some((node) => node.data?.trim());
    return { words: hasWords && element.textContent, ink: getComputedStyle(element).${ink}, paper: paper() };
  })`);

async function expectAllToBeSeen(tab) {
  await expectSameColors(tab, inNoteColors.join());
  for (const theme of themes) {
    await tab.forceColors(theme);
    const written = [
      ...(await inkAndPaper(tab, inNoteColors.map((it) => `${it}:not(svg *)`).join(), "color")),
      ...(await inkAndPaper(tab, ".banner :is(textPath, tspan)", "fill")),
    ];
    const beat = await inkAndPaper(tab, "[aria-current=true]", "outlineColor", "element.parentElement");
    for (const { words, ink, paper } of [...written.filter((it) => it.words), ...beat]) {
      assert(contrast(ink, paper) >= 4.5, `${words || "the beat"} is ${ink} on ${paper} when ${theme}`);
    }
  }
}

const playChant = async (tab) => {
  await expectAllToBeSeen(tab);
  await win(tab);
  await tab.click("Teach a chant");
  await writeNotes(tab, 3);

  // The ladder shows, and so does the note that's being written.
  await press(tab, "ArrowUp", 1);
  await tab.keyDown(" ");
  await playQuarters(tab, 4);
  await expectSameColors(tab, "progress");
  await expectAllToBeSeen(tab);
  await tab.keyUp(" ");

  await tab.click("Sing it back");
  for (let beat = 0; beat < 4; beat++) {
    await playQuarters(tab, 3);
    await expectAllToBeSeen(tab);
  }
};
await test("whatever has a note's color keeps it, and its words can be read", playChant, crowd12);

await browser.close();
