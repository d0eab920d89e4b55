#!/usr/bin/env node
// Gives every button that hands the keys back a random run of quick clicks.
import { crowd12 } from "./support/game.mjs";
import { tryEveryButton } from "./support/runs.mjs";
import { browser, test } from "./support/steps.mjs";

const clickRuns = tryEveryButton(1280, 720, 1);
await test("a run of clicks works one button, and then Space sings", clickRuns, crowd12);

await browser.close();
