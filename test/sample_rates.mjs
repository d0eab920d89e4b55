#!/usr/bin/env node
// Plays the built page on devices that are set to different sample rates.
import assert from "node:assert/strict";
import { browser, d, ear, expectNote, sing, test, waitFor } from "./support/steps.mjs";

// A context has the device's rate, unless the page asks for another.
const device = (rate) => `window.AudioContext = class extends AudioContext {
  constructor(options) { super({ ...options, sampleRate: options?.sampleRate ?? ${rate} }); }
};`;

// Each open context works out this many samples for a second of sound.
const openRates = `audioContexts.filter((it) => it.state !== "closed").map((it) => it.sampleRate)`;

const singAt = (rate) => async (tab) => {
  await sing(tab);
  await waitFor(tab, "one open context", openRates, (rates) => rates.length === 1);
  assert.deepEqual(await tab.evaluate(openRates), [rate]);
  await expectNote(tab, d);
};

// The pitches, the vowel and the echo are all made from the context's rate, so a faster device
// plays just what one at 48 kHz does. A slower one isn't given more work than it needs.
for (const rate of [16_000, 44_100, 48_000, 48_001, 88_200, 96_000, 176_400, 192_000, 384_000]) {
  const made = Math.min(rate, 48_000);
  const script = device(rate) + ear;
  await test(`a device at ${rate} Hz plays D, made at ${made} Hz`, singAt(made), { script });
}

const onlyOwnRate = `window.AudioContext = class extends AudioContext {
  constructor(options) {
    if (options?.sampleRate) throw new DOMException();
    super({ sampleRate: 50_000 });
  }
};`;
await test("a browser that refuses another rate plays at its own", singAt(50_000), {
  script: onlyOwnRate + ear,
});

const stayOpen = async (tab) => {
  await sing(tab);
  await expectNote(tab, d);
  assert(!(await tab.evaluate("document.body.innerText")).includes("Something went wrong"));
};
const wontClose = "AudioContext.prototype.close = () => Promise.reject(new DOMException());";
await test("a fast device's own context does no harm if it won't close", stayOpen, {
  script: wontClose + device(96_000) + ear,
});

await browser.close();
