#!/usr/bin/env node
// Plays the built page on devices that are set to different sample rates.
import assert from "node:assert/strict";
import { browser, ear, expectNote, sing, test, waitFor } from "./support/steps.mjs";

const d = 293.7; // This is in hertz.

// A context has the device's rate, unless the page asks for another.
const device = (rate) => `window.AudioContext = class extends AudioContext {
  constructor(options) { super({ ...options, sampleRate: options?.sampleRate ?? ${rate} }); }
};`;

// Each open context works out this many samples for a second of sound.
const openRates = `audioContexts.filter((it) => it.state !== "closed").map((it) => it.sampleRate)`;

const singAt = (rate) => async (tab) => {
  await sing(tab);
  await waitFor(tab, "one open context", openRates, (rates) => rates.length === 1);
  assert.deepEqual(await tab.evaluate(openRates), [rate]);
  await expectNote(tab, d);
};

const script = device(192_000) + ear;
await test("a device at 192 kHz plays D with the work of 48 kHz", singAt(48_000), { script });

await browser.close();
