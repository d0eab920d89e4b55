#!/usr/bin/env node
// Plays the built page in browsers that can't make its sound.
import assert from "node:assert/strict";
import {
  browser, ear, expectSilence, expectSound, pageScript, press, sing, tapToStart, test, waitFor,
} from "./support/steps.mjs";

const faults = await pageScript("faults.js");

async function expectNoSoundHere(tab) {
  await waitFor(tab, "a notice", `document.body.innerText.includes("can't make the sound")`);
  const disabled = await tab.evaluate(`document.querySelector("button:disabled")?.textContent`);
  assert.equal(disabled, "Sound off");
}

for (const [fault, setUp] of [
  ["thread is missing", "delete window.AudioWorkletNode"],
  ["thread won't load", "Worklet.prototype.addModule = () => Promise.reject(new DOMException())"],
  ["context is missing", "delete window.AudioContext"],
  ["context is refused", "window.AudioContext = function () { throw new DOMException(); }"],
  ["echo is refused", "window.ConvolverNode = function () { throw new DOMException(); }"],
]) {
  const steps = async (tab) => {
    await sing(tab);
    await expectNoSoundHere(tab);
    await expectSilence(tab);
  };
  await test(`if the audio ${fault}, the page says so`, steps, { script: ear + setUp });
}

const clickDisabled = async (tab) => {
  await sing(tab);
  await expectNoSoundHere(tab);
  await tab.click("Sound off");
  await waitFor(tab, "the stadium", `document.activeElement.id === "stadium"`);
};
const noThread = { script: "delete window.AudioWorkletNode" };
await test("a click on the disabled sound button hands the keys back", clickDisabled, noThread);

const busyDevice = `AudioContext.prototype.resume = () => Promise.reject(new DOMException())`;
const tryAgain = async (tab) => {
  await sing(tab);
  await waitFor(tab, "a notice", `document.body.innerText.includes("The sound wouldn't start")`);
  await expectSilence(tab);
  await tab.evaluate("delete AudioContext.prototype.resume");
  await tab.click("Sound off");
  await expectSound(tab);
};
await test("a device that won't start can be tried again", tryAgain, { script: ear + busyDevice });

for (const [fault, script] of [["is missing", noThread.script], ["won't start", busyDevice]]) {
  await test(`"Tap to start" goes if the sound ${fault}`, tapToStart, { script, isPhone: true });
}

const stuckDevice = `AudioContext.prototype.suspend = () => Promise.reject(new DOMException())`;
const turnOff = async (tab) => {
  await press(tab, " ", 1);
  await expectSound(tab);
  await tab.click("Sound on");
  await expectNoSoundHere(tab);
  await expectSilence(tab);
};
await test("a device that won't stop is silenced anyway", turnOff, { script: ear + stuckDevice });

// The calls are found by watching the page, so one that's added later is broken here too.
let audioCalls = [];
const listCalls = async (tab) => {
  await sing(tab);
  await waitFor(tab, "a connected choir", `audioCalls.has("AudioNode.connect")`);
  await tab.click("Sound on");
  audioCalls = await tab.evaluate("[...audioCalls]");
};
await test("the page's calls to Web Audio are listed", listCalls, { script: faults });

for (const call of audioCalls) {
  const steps = async (tab) => {
    await sing(tab);
    await tab.keyUp(" ");
    await waitFor(tab, "a silent leader", `document.querySelector(".leader.singing") === null`);
    if (call === "AudioContext.suspend") await tab.click("Sound on");
    await waitFor(tab, "the broken call", `audioCalls.has("${call}")`);
    await sing(tab);
    assert(!(await tab.evaluate("hasGoneWrong")), `the page said "Something went wrong"`);

    // A device that won't start is the one fault that can be tried again, as above.
    if (call !== "AudioContext.resume") await expectNoSoundHere(tab);
  };
  const script = `${faults} window.broken = "${call}";`;
  await test(`if ${call} throws, the page says so and plays on`, steps, { script });
}

await browser.close();
