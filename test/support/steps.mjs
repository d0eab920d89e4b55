// Steps that the scripts share. Sound takes real time, so each check waits for what it expects, and
// a slow machine only makes it wait longer.
import assert from "node:assert/strict";
import { readFile } from "node:fs/promises";
import { setTimeout as sleep } from "node:timers/promises";
import { launch, openTab, serve } from "./chromium.mjs";

const patienceMs = 45_000;

// A point to press, as shares of the stadium's width and height.
export const northSeat = { x: 0.5, y: 0.16 };

// The leader's first note, and the F above it, in hertz.
export const [d, f] = [293.66, 349.23];

// The text of a script in this folder, to run in the page.
export const pageScript = (name) => readFile(new URL(name, import.meta.url), "utf8");

export const ear = await pageScript("ear.js");
const address = await serve(process.env.SITE);
export const browser = await launch();

export async function test(title, steps, { script = ear, isPhone = false, crowd = 7 } = {}) {
  const tab = await openTab(browser, `${address}/?crowd=${crowd}`, script, isPhone);
  try {
    await waitFor(tab, "the stadium", `document.activeElement?.id === "stadium"`);
    await steps(tab);
    console.log(`passed: ${title}`);
  } catch (error) {
    console.log(`FAILED: ${title}\n${error.stack}`);
    process.exitCode = 1;
  }

  await tab.close();
}

export async function waitFor(tab, what, expression, isRight = Boolean) {
  const deadline = Date.now() + patienceMs;
  for (;;) {
    const value = await tab.evaluate(expression);
    if (isRight(value)) return;
    assert(Date.now() < deadline, `expected ${what}, but still got ${JSON.stringify(value)}`);
    await sleep(100);
  }
}

export const expectSound = (tab) => waitFor(tab, "sound", "listen()", ({ peak }) => peak > 0.05);

export const expectNote = (tab, wanted) =>
  waitFor(tab, `${wanted} Hz`, "listen()", ({ peak, hertz }) => {
    assert(peak < 1, `the sound clips, at ${peak}`);
    return peak > 0.05 && Math.abs(hertz - wanted) < 4;
  });

// It has to fall silent, and stay so for a second.
export async function expectSilence(tab) {
  await waitFor(tab, "silence", "listen()", ({ peak }) => peak === 0);
  for (let count = 0; count < 10; count++) {
    await sleep(100);
    assert.equal((await tab.evaluate("listen()")).peak, 0, "the sound came back");
  }
}

export const soundButton = (tab) =>
  tab.evaluate(`document.querySelector(".tools button:last-child").textContent`);

export async function sing(tab) {
  await tab.evaluate(`document.getElementById("stadium").focus()`);
  await tab.keyDown(" ");
  await waitFor(tab, "a singing leader", `document.querySelector(".leader.singing") !== null`);
}

// Starts a new page's sound without singing.
export async function startSound(tab) {
  await tab.click("Sound on");
  await tab.click("Sound off");
  await expectSound(tab);
}

// Taps where the button lies over a North seat.
export async function tapToStart(tab) {
  const isShown = `document.body.innerText.includes("Tap to start")`;
  await waitFor(tab, "the button", isShown);
  await tab.fingerDown(northSeat);
  await tab.fingerUp();
  await waitFor(tab, "the button to go", `!${isShown}`);
}

// The page takes a press within half a second of a click for the rest of a double click.
export const waitOutDoubleClick = () => sleep(550);

export async function press(tab, key, times) {
  for (let count = 0; count < times; count++) {
    await tab.keyDown(key);
    await tab.keyUp(key);
  }
}

export async function setHidden(tab, isHidden) {
  await (isHidden ? tab.hide() : tab.show());
  await waitFor(tab, `hidden to be ${isHidden}`, "document.hidden", (it) => it === isHidden);
}
