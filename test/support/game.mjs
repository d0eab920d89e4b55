// Plays crowd 12 on the clock of clock.js, for the scripts that need a win or a chant.
import assert from "node:assert/strict";
import { pageScript, press } from "./steps.mjs";

// These are the options of a test that uses the steps below.
export const crowd12 = { crowd: 12, script: await pageScript("clock.js") };

export const playQuarters = (tab, count) => tab.evaluate(`playQuarters(${count})`);

export const texts = (tab, selector) =>
  tab.evaluate(`[...document.querySelectorAll("${selector}")].map((it) => it.textContent)`);

export const clock = async (tab) => (await texts(tab, ".scoreboard dd"))[1];

export const difficulty = async (tab) => (await texts(tab, "[aria-pressed=true]")).join();

// The note that the leader is shown to be singing, or null.
export const noteSung = async (tab) => (await texts(tab, ".leader.singing"))[0] ?? null;

// Where the leader's marker is drawn: in the South as a game begins, or in `northSeat`.
export const markerAt = { south: "translate(520 687)", north: "translate(520 113)" };
export const leadersMarker = (tab) =>
  tab.evaluate(`document.querySelector(".leader").getAttribute("transform")`);

export const readChant = async (tab) => ({
  notes: (await texts(tab, ".chant .note")).length,
  buttons: await texts(tab, ".chant button"),
});

// What `readChant` gives while this many notes are being taught, and while they're sung back.
export const teaching = (notes) => ({ notes, buttons: ["Undo", "Sing it back"] });
export const chanting = (notes) => ({ notes, buttons: ["Stop"] });

// Each move walks this many steps, meets a camp this many semitones from D, and glides it to D.
const winningMoves = [[26, -6], [22, 6], [20, -3], [0, 4], [12, 0], [22, -5], [22, 5], [0, -6]];

// Wins a Friendly that hasn't had its first tick.
export async function win(tab) {
  for (const [steps, semitones] of winningMoves) {
    const [away, home] = semitones > 0 ? ["ArrowUp", "ArrowDown"] : ["ArrowDown", "ArrowUp"];
    await press(tab, "ArrowLeft", steps);
    await press(tab, away, Math.abs(semitones));
    await tab.keyDown(" ");
    await playQuarters(tab, 6);
    for (let left = Math.abs(semitones); left > 0; left--) {
      await press(tab, home, 1);
      await playQuarters(tab, 2);
    }

    await playQuarters(tab, 2);
    await tab.keyUp(" ");
    await playQuarters(tab, 3);
  }

  assert.deepEqual(await texts(tab, ".result h2"), ["One stadium, one note"]);
}

// Adds this many notes to the chant, each a semitone above the last.
export async function writeNotes(tab, count) {
  const before = (await readChant(tab)).notes;
  for (let written = 0; written < count; written++) {
    await playQuarters(tab, 2);
    await press(tab, "ArrowUp", 1);
    await tab.keyDown(" ");
    await playQuarters(tab, 8);
    await tab.keyUp(" ");
  }

  assert.equal((await readChant(tab)).notes, before + count);
}

// Holds Space for half a second, and then rests for as long.
export async function expectSpaceSings(tab) {
  const scroll = await tab.evaluate("scrollY");
  await tab.keyDown(" ");
  await playQuarters(tab, 2);
  const sung = await noteSung(tab);
  await tab.keyUp(" ");
  await playQuarters(tab, 2);
  assert.notEqual(sung, null, "Space didn't sing");
  assert.equal(await tab.evaluate("scrollY"), scroll);
}
