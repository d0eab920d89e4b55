// Gives every button that hands the keys back a run of quick clicks or taps, drawn at random. Only
// that button may be worked, and Space has to sing afterward and do nothing else.
import assert from "node:assert/strict";
import {
  chanting, difficulty, expectSpaceSings, leadersMarker, markerAt, noteSung, playQuarters, readChant,
  teaching, texts, win, writeNotes,
} from "./game.mjs";
import { waitOutDoubleClick } from "./steps.mjs";

let seed;
const random = () => (seed = (seed * 48_271) % 2_147_483_647) / 2_147_483_647;
const pick = (choices) => choices[Math.floor(random() * choices.length)];

const look = async (tab) => ({
  difficulty: await difficulty(tab),
  ...(await readChant(tab)),
  dialogs: (await texts(tab, "dialog")).length,
  selected: await tab.evaluate("String(getSelection())"),
  seat: await leadersMarker(tab),
});

const newGame = { notes: 0, buttons: [], seat: markerAt.south };

// What a run of this many clicks on each button changes.
const changes = {
  "Teach a chant": (_, { notes }) => teaching(notes),
  "Sing it back": (_, { notes }) => chanting(notes),
  "Stop": (_, { notes }) => teaching(notes),
  "Undo": (times, { notes }) => teaching(Math.max(0, notes - times)),
  "Take on the League": () => ({ ...newGame, difficulty: "League" }),
  "Back to the stands": () => ({ dialogs: 0 }),
  "Friendly": () => ({ ...newGame, difficulty: "Friendly" }),
  "League": () => ({ ...newGame, difficulty: "League" }),
  "Derby": () => ({ ...newGame, difficulty: "Derby" }),
  "Restart": () => newGame,
  "New crowd": () => newGame,
  "Share crowd": () => ({}),
  "Sound": () => ({}),
};
const nameOf = (label) => Object.keys(changes).find((name) => label.startsWith(name));

async function expectRunWorksOnly(tab, name, across) {
  const labels = (await texts(tab, "button")).filter((label) => label !== "Tap to start");
  assert.deepEqual(labels.filter((label) => !nameOf(label)), ["How to play"], "a button is untried");

  // The hand wanders a little after the first click.
  const first = await tab.pointOn(labels.find((label) => nameOf(label) === name), across);
  const wander = () => ({ x: first.x + pick([-1, 0, 1]), y: first.y + pick([-3, 0, 3]) });
  const points = [first, ...Array.from({ length: pick([1, 1, 2, 3]) }, wander)];
  const gapMs = pick([0, 40, 120, 280, 450]);
  const run = `${points.length} clicks on "${name}", ${gapMs} ms apart and ${across} of the way across`;

  const before = await look(tab);
  const expected = { ...before, ...changes[name](points.length, before) };
  await waitOutDoubleClick();
  await tab.clickRun(points, gapMs);
  await playQuarters(tab, 1);
  try {
    assert.equal(await noteSung(tab), null, "a click sang");
    await expectSpaceSings(tab);
    assert.deepEqual(await look(tab), expected);
  } catch (cause) {
    throw new Error(`after ${run}: ${cause.message}`);
  }
}

export const tryEveryButton = (width, height, firstSeed) => async (tab) => {
  seed = firstSeed;
  const tryButton = (name, across = pick([0.1, 0.3, 0.5, 0.7, 0.9])) =>
    expectRunWorksOnly(tab, name, across);
  await tab.resize(width, height);
  await win(tab);
  await tryButton("Teach a chant");
  await writeNotes(tab, 3);
  for (const name of ["Sing it back", "Stop", "Undo"]) await tryButton(name);
  await tryButton("Take on the League");
  await tab.click("How to play");
  await tryButton("Back to the stands");

  // A longer seed pushes "Share" into the right end of the place that "New crowd" had.
  await tryButton("New crowd", 0.9);
  for (const name of ["Derby", "League", "Friendly", "Restart", "Sound", "Share crowd"]) {
    await tryButton(name);
  }
};
