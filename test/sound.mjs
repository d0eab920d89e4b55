#!/usr/bin/env node
// Listens to what the built page sends to the speakers, which a page test can't hear. Sound takes
// real time, so each check waits for what it expects, and a slow machine only makes it wait longer.
import assert from "node:assert/strict";
import { readFile } from "node:fs/promises";
import { setTimeout as sleep } from "node:timers/promises";
import { launch, openTab, serve } from "./support/chromium.mjs";

const patienceMs = 45_000;
const [d, f] = [293.66, 349.23]; // These are in hertz.

const ear = await readFile(new URL("support/ear.js", import.meta.url), "utf8");
const faults = await readFile(new URL("support/faults.js", import.meta.url), "utf8");
const address = await serve(process.env.SITE);
const browser = await launch();

async function test(title, steps, { script = ear } = {}) {
  const tab = await openTab(browser, `${address}/?crowd=7`, script);
  try {
    await waitFor(tab, "the stadium", `document.activeElement?.id === "stadium"`);
    await steps(tab);
    console.log(`passed: ${title}`);
  } catch (error) {
    console.log(`FAILED: ${title}\n${error.stack}`);
    process.exitCode = 1;
  }

  await tab.close();
}

async function waitFor(tab, what, expression, isRight = Boolean) {
  const deadline = Date.now() + patienceMs;
  for (;;) {
    const value = await tab.evaluate(expression);
    if (isRight(value)) return;
    assert(Date.now() < deadline, `expected ${what}, but still got ${JSON.stringify(value)}`);
    await sleep(100);
  }
}

const expectSound = (tab) => waitFor(tab, "sound", "listen()", ({ peak }) => peak > 0.05);

const expectNote = (tab, wanted) =>
  waitFor(tab, `${wanted} Hz`, "listen()", ({ peak, hertz }) => {
    assert(peak < 1, `the sound clips, at ${peak}`);
    return peak > 0.05 && Math.abs(hertz - wanted) < 4;
  });

// It has to fall silent, and stay so for a second.
async function expectSilence(tab) {
  await waitFor(tab, "silence", "listen()", ({ peak }) => peak === 0);
  for (let count = 0; count < 10; count++) {
    await sleep(100);
    assert.equal((await tab.evaluate("listen()")).peak, 0, "the sound came back");
  }
}

async function sing(tab) {
  await tab.evaluate(`document.getElementById("stadium").focus()`);
  await tab.keyDown(" ");
  await waitFor(tab, "a singing leader", `document.querySelector(".leader.singing") !== null`);
}

async function press(tab, key, times) {
  for (let count = 0; count < times; count++) {
    await tab.keyDown(key);
    await tab.keyUp(key);
  }
}

async function setHidden(tab, isHidden) {
  await (isHidden ? tab.hide() : tab.show());
  await waitFor(tab, `hidden to be ${isHidden}`, "document.hidden", (it) => it === isHidden);
}

await test("the leader is heard from the first note, through a glide and a restart", async (tab) => {
  await expectSilence(tab);
  await sing(tab);
  await expectNote(tab, d);
  await press(tab, "ArrowUp", 3);
  await expectNote(tab, f);
  await tab.keyUp(" ");
  await tab.click("Restart");
  await sing(tab);
  await expectNote(tab, d);
});

await test("the leader is heard from their own side, through the echo", async (tab) => {
  const sides = `Promise.all([listen("left"), listen("right")])`;
  await press(tab, "ArrowRight", 8);
  await sing(tab);
  await waitFor(tab, "the east", sides, ([left, right]) => right.power > 2 * left.power);
  await press(tab, "ArrowLeft", 16);
  await waitFor(tab, "the west", sides, ([left, right]) => left.power > 2 * right.power);
});

// The button's words say what the sound is now.
await test("only the button brings back a sound that it has turned off", async (tab) => {
  await tab.click("Sound off");
  await expectSound(tab);
  await tab.click("Sound on");
  await expectSilence(tab);

  await sing(tab);
  await tab.keyUp(" ");
  await expectSilence(tab);
  await setHidden(tab, true);
  await setHidden(tab, false);
  await expectSilence(tab);

  await tab.click("Sound off");
  await expectSound(tab);
});

await test("a hidden tab is silent until it's shown", async (tab) => {
  await tab.click("Sound off");
  await expectSound(tab);
  await setHidden(tab, true);
  await expectSilence(tab);
  await setHidden(tab, false);
  await expectSound(tab);
});

for (const [fault, setUp] of [
  ["thread is missing", "delete window.AudioWorkletNode"],
  ["thread won't load", "Worklet.prototype.addModule = () => Promise.reject(new DOMException())"],
  ["context is missing", "delete window.AudioContext"],
  ["context is refused", "window.AudioContext = function () { throw new DOMException(); }"],
  ["echo is refused", "window.ConvolverNode = function () { throw new DOMException(); }"],
]) {
  const steps = async (tab) => {
    await sing(tab);
    await waitFor(tab, "a notice", `document.body.innerText.includes("can't make the sound")`);
    const disabled = await tab.evaluate(`document.querySelector("button:disabled")?.textContent`);
    assert.equal(disabled, "Sound off");
    await expectSilence(tab);
  };
  await test(`if the audio ${fault}, the page says so`, steps, { script: ear + setUp });
}

const busyDevice = `AudioContext.prototype.resume = () => Promise.reject(new DOMException())`;
const tryAgain = async (tab) => {
  await sing(tab);
  await waitFor(tab, "a notice", `document.body.innerText.includes("The sound wouldn't start")`);
  await expectSilence(tab);
  await tab.evaluate("delete AudioContext.prototype.resume");
  await tab.click("Sound off");
  await expectSound(tab);
};
await test("a device that won't start can be tried again", tryAgain, { script: ear + busyDevice });

// The calls are found by watching the page, so one that's added later is broken here too.
let audioCalls = [];
const listCalls = async (tab) => {
  await sing(tab);
  await waitFor(tab, "a connected choir", `audioCalls.has("AudioNode.connect")`);
  await tab.click("Sound on");
  audioCalls = await tab.evaluate("[...audioCalls]");
};
await test("the page's calls to Web Audio are listed", listCalls, { script: faults });

for (const call of audioCalls) {
  const steps = async (tab) => {
    await sing(tab);
    await tab.keyUp(" ");
    await waitFor(tab, "a silent leader", `document.querySelector(".leader.singing") === null`);
    if (call === "AudioContext.suspend") await tab.click("Sound on");
    await waitFor(tab, "the broken call", `audioCalls.has("${call}")`);
    await sing(tab);
  };
  const script = `${faults} window.broken = "${call}";`;
  await test(`if ${call} throws, the leader still sings`, steps, { script });
}

await browser.close();
