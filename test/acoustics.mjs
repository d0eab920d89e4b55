#!/usr/bin/env node
// Sends known sounds through the built page's vowel and echo, and measures what comes out.
import assert from "node:assert/strict";
import { browser, pageScript, sing, test, waitFor } from "./support/steps.mjs";

const bench = { script: await pageScript("bench.js") };

async function measure(tab, expression) {
  await sing(tab);
  await waitFor(tab, "a connected choir", "isConnected()");
  return tab.evaluate(expression);
}

const sendTone = async (tab) => {
  const { during, echo, end } = await measure(tab, "sendTone()");
  assert(during > 0.02, `the tone comes out at only ${during}`);
  assert(echo > during / 20, `half a second after a tone of ${during}, there's only ${echo}`);
  assert(end < 1e-6, `three seconds after the tone, there's still ${end}`);
};
await test("a tone echoes for over half a second, and is gone after three", sendTone, bench);

const sendNoise = async (tab) => {
  const decibels = await measure(tab, "sendNoise(520, 1700)");
  assert(decibels > 10, `520 Hz is stronger than 1700 Hz by only ${decibels} dB`);
};
await test(`noise comes out as an open "oh"`, sendNoise, bench);

await browser.close();
