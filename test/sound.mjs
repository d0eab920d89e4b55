#!/usr/bin/env node
// Listens to what the built page sends to the speakers, which a page test can't hear.
import assert from "node:assert/strict";
import {
  browser, d, expectNote, expectSilence, expectSound, f, northSeat, press, setHidden, sing,
  soundButton, startSound, tapToStart, test, waitFor,
} from "./support/steps.mjs";

await test("the leader is heard from the first note, through a glide and a restart", async (tab) => {
  await expectSilence(tab);
  await sing(tab);
  await expectNote(tab, d);
  await press(tab, "ArrowUp", 3);
  await expectNote(tab, f);
  await tab.keyUp(" ");
  await tab.click("Restart");
  await sing(tab);
  await expectNote(tab, d);
});

await test("the leader is heard from their own side, through the echo", async (tab) => {
  const sides = `Promise.all([listen("left"), listen("right")])`;
  await press(tab, "ArrowRight", 8);
  await sing(tab);
  await waitFor(tab, "the east", sides, ([left, right]) => right.power > 2 * left.power);
  await press(tab, "ArrowLeft", 16);
  await waitFor(tab, "the west", sides, ([left, right]) => left.power > 2 * right.power);
});

await test(`a new page is silent, and says "Sound on" before and after its first note`, async (tab) => {
  const icon = () => tab.evaluate(`document.querySelector(".tools button:last-child svg").innerHTML`);
  await expectSilence(tab);
  assert.equal(await soundButton(tab), "Sound on");
  const firstIcon = await icon();
  await sing(tab);
  await expectNote(tab, d);
  assert.equal(await soundButton(tab), "Sound on");
  assert.equal(await icon(), firstIcon);
  await tab.click("Sound on");
  assert.notEqual(await icon(), firstIcon);
});

await test("one click begins a new page in silence, and another starts the sound", async (tab) => {
  await tab.click("Sound on");
  assert.equal(await soundButton(tab), "Sound off");
  await sing(tab);
  await tab.keyUp(" ");
  await tab.click("Restart");
  await sing(tab);
  await expectSilence(tab);
  assert.equal(await tab.evaluate("audioContexts.length"), 0);
  await tab.click("Sound off");
  await expectSound(tab);
});

// The button's words say what the sound is now.
await test("only the button brings back a sound that it has turned off", async (tab) => {
  await startSound(tab);
  await tab.click("Sound on");
  await expectSilence(tab);

  await sing(tab);
  await tab.keyUp(" ");
  await expectSilence(tab);
  await setHidden(tab, true);
  await setHidden(tab, false);
  await expectSilence(tab);
  await tab.click("How to play");
  await tab.click("Back to the stands");
  await expectSilence(tab);
  for (const label of ["Share crowd 7", "Friendly", "Derby", "Restart", "New crowd"]) {
    await tab.click(label);
    await press(tab, " ", 1);
  }

  await expectSilence(tab);

  await tab.click("Sound off");
  await expectSound(tab);
});

await test("a hidden tab is silent until it's shown", async (tab) => {
  await startSound(tab);
  await setHidden(tab, true);
  await expectSilence(tab);
  await setHidden(tab, false);
  await expectSound(tab);
});

await test("the help is silent, even in a tab that's shown again, until it's closed", async (tab) => {
  await startSound(tab);
  await tab.click("How to play");
  await expectSilence(tab);
  await setHidden(tab, true);
  await setHidden(tab, false);
  await expectSilence(tab);
  await press(tab, "Escape", 1);
  await expectSound(tab);
});

const startOnPhone = async (tab) => {
  await expectSilence(tab);
  await tapToStart(tab);
  await expectSound(tab);
  await tab.fingerDown(northSeat);
  await expectNote(tab, d);
};
await test("after the tap to start, a finger's first note is heard", startOnPhone, { isPhone: true });

await browser.close();
