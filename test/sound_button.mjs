#!/usr/bin/env node
// Whatever a player does, and whatever the device does, the sound button tells the truth.
import assert from "node:assert/strict";
import { browser, expectSound, setHidden, sing, soundButton, test, waitFor } from "./support/steps.mjs";

const steps = {
  note: async (tab) => (await sing(tab), await tab.keyUp(" ")),
  button: async (tab) => tab.click(await soundButton(tab)),
  restart: (tab) => tab.click("Restart"),
  help: async (tab) => (await tab.click("How to play"), await tab.click("Back to the stands")),
  hiding: async (tab) => (await setHidden(tab, true), await setHidden(tab, false)),
};

// The first listen lets what was already on its way go by.
async function expectSilenceAtOnce(tab) {
  await tab.evaluate("listen()");
  const { peak } = await tab.evaluate("listen()");
  assert.equal(peak, 0, `it's heard at ${peak}, and the button says "${await soundButton(tab)}"`);
}

// Every order of three notes and presses of the button, with the other steps in turn between them.
const others = ["restart", "help", "hiding"];
for (let order = 0; order < 8; order++) {
  const main = (place) => (order & (1 << place) ? "button" : "note");
  const other = (place) => others[(order + place) % others.length];
  const names = [main(0), other(0), main(1), other(1), main(2)];
  await test(`the button is true after each of: ${names.join(", ")}`, async (tab) => {
    let isOn = true;
    for (const name of names) {
      await steps[name](tab);
      if (name === "button") isOn = !isOn;
      await ((await soundButton(tab)) === "Sound off" ? expectSilenceAtOnce : expectSound)(tab);
      assert.equal(await soundButton(tab), isOn ? "Sound on" : "Sound off");
    }
  });
}

// The device fails at the call that this step leads to, while the crowd is being heard.
for (const [call, name] of [["suspend", "button"], ["suspend", "help"], ["resume", "note"]]) {
  const fail = async (tab) => {
    await steps.note(tab);
    await expectSound(tab);
    await tab.evaluate(`AudioContext.prototype.${call} = () => Promise.reject(new DOMException())`);
    await steps[name](tab);
    await waitFor(tab, "the sound to be off", `document.body.textContent.includes("Sound off")`);
    await expectSilenceAtOnce(tab);
  };
  await test(`not even an echo is heard once ${call} has failed at the ${name}`, fail);
}

await browser.close();
