#!/usr/bin/env node
// Gives every button that hands the keys back a random run of quick taps, on a phone.
import { crowd12 } from "./support/game.mjs";
import { tryEveryButton } from "./support/runs.mjs";
import { browser, test } from "./support/steps.mjs";

const tapRuns = tryEveryButton(390, 800, 547_639_202);
await test("a run of taps works one button, and then Space sings", tapRuns, { ...crowd12, isPhone: true });

await browser.close();
