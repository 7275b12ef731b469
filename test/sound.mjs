#!/usr/bin/env node
// A .tests file can't listen to the browser's Web Audio, or make it refuse.
import assert from "node:assert/strict";
import { test } from "node:test";
import { isDeepStrictEqual } from "node:util";
import { knock, page, press, pushesIn, textOf, wayIn } from "./looking.mjs";

// This runs in the page. `hear` gives the pitch of each tone that has been played since it was last
// called, if it's wired to the speaker.
function listen() {
  const started = [], wiring = new Map();
  const { connect } = AudioNode.prototype, { start } = AudioScheduledSourceNode.prototype;
  AudioNode.prototype.connect = function (to) {
    wiring.set(this, to);
    return connect.call(this, to);
  };
  AudioScheduledSourceNode.prototype.start = function (time) {
    started.push(this);
    return start.call(this, time);
  };

  const endOf = (node) => (wiring.has(node) ? endOf(wiring.get(node)) : node);
  window.hear = () =>
    started.splice(0)
      .filter((source) => endOf(source) === source.context.destination)
      .map((source) => Math.round(source.frequency.value));
}

async function pitchesOf(control) {
  await press(control);
  return page.run(() => hear());
}

const notes = {
  A: 196, B: 220, C: 262, D: 294, E: 330, F: 392, 1: 440, 2: 523, 3: 587, 4: 659, 5: 784, 6: 880,
};

const [firstSlide, ...laterSlides] = wayIn.map((push) => [push, push.match(/bar (.)/)[1]]);

// It has every kind of outcome, each with the bars whose notes it rings: the one that trembles or
// slides, none for a bar that's at its end, and a run of five as the drawer opens.
const game = [
  ["Pull the drawer", "F"],
  [knock, "3"],
  firstSlide,
  ["Push bar 6 down", ""],
  ["Push bar 5 up", "D"],
  ...laterSlides,
  ["Pull the drawer", "23456"],
];

test("with sound on, every push and pull sounds, and rings the right bar's note", async () => {
  await page.visit();
  await page.run(listen);
  for (const [control, bars] of game) {
    const pitches = await pitchesOf(control);
    assert.notDeepEqual(pitches, [], `${control} is silent.`);
    const rung = Object.keys(notes).filter((bar) => pitches.includes(notes[bar]));
    assert.equal(rung.join(""), bars, `${control} rings the notes of ${rung}.`);
  }
});

test("each step of a walk rings its bar's note", async () => {
  await page.visit();
  await page.run(listen);
  for (const push of pushesIn("6 down, 2 up, E right")) await pitchesOf(push);
  await press("Start");
  await page.runUntil(".places .here");
  const pitches = await page.run(() => hear());
  const rung = pitches.filter((pitch) => Object.values(notes).includes(pitch));
  assert.deepEqual(rung, [notes.E, notes[2], notes[6]]);
});

test("nothing sounds while sound is off, even after something has", async () => {
  await page.visit();
  await page.run(listen);
  for (const [control] of game.slice(0, 3)) {
    assert.notDeepEqual(await pitchesOf(control), []);
    assert.deepEqual(await pitchesOf("Sound"), []);
    assert.deepEqual(await pitchesOf("Push bar A left"), []);
    await press("Sound");
  }

  await press("Sound");
  for (const [control] of game.slice(3)) assert.deepEqual(await pitchesOf(control), []);
  await page.runUntil(".mechanism");
  assert.deepEqual(await page.run(() => hear()), []);
});

test("the game plays and saves if the browser refuses to make an AudioContext", async () => {
  await page.visit();
  await page.run(() => {
    window.AudioContext = function () {
      throw new DOMException("There's no sound here.", "NotSupportedError");
    };
  });

  await press(...pushesIn("6 down, 1 up"));
  assert.equal(await textOf(".tally"), "2 steps · 0 knocks");
  await page.visit({ lost: "" });
  assert.equal(await textOf(".tally"), "2 steps · 0 knocks");
});

// This runs in the page. It notes which parts of Web Audio are used, and has one of them fail.
function tapWebAudio(refused) {
  window.used = new Set();
  const tapped = (name, perform) =>
    function (...args) {
      used.add(name);
      if (name !== refused) return new.target ? new perform(...args) : perform.apply(this, args);
      const refusal = new DOMException("There's no sound here.", "InvalidStateError");
      if (/resume|suspend|close/.test(name)) return Promise.reject(refusal);
      throw refusal;
    };

  const types = Object.getOwnPropertyNames(window).filter((it) => /^(Base)?Audio.|.Node$/.test(it));
  for (const type of types) {
    const { prototype } = window[type];
    for (const [key, member] of Object.entries(Object.getOwnPropertyDescriptors(prototype))) {
      if (typeof member.value !== "function" || key === "constructor") continue;
      prototype[key] = tapped(`${type}.${key}`, member.value);
    }

    window[type] = Object.assign(tapped(type, window[type]), { prototype });
  }
}

// All that the page says after each deed, and what it has saved by the end.
async function playRefusing(refused) {
  await page.visit({ motion: "reduce" });
  await page.run(tapWebAudio, refused);
  const said = [];
  for (const [control] of game) {
    await press(control);
    said.push(await page.run(() => document.body.innerText));
  }

  const saved = await page.run(() => Object.values(localStorage).find((it) => /"deeds"/.test(it)));
  return { said, saved };
}

test("the game is the same whichever call of Web Audio fails", async () => {
  const usual = await playRefusing(null);
  const used = await page.run(() => [...window.used]);
  assert.ok(used.includes("AudioContext") && used.includes("AudioScheduledSourceNode.start"));
  assert.match(usual.saved, /"is_opened":true/);

  const upsetting = [];
  for (const name of used) {
    if (!isDeepStrictEqual(await playRefusing(name), usual)) upsetting.push(name);
  }

  assert.deepEqual(upsetting, []);
});
