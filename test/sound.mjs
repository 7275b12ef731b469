#!/usr/bin/env node
// A .tests file can't listen to the browser's Web Audio, or make it refuse.
import assert from "node:assert/strict";
import { after, test } from "node:test";
import { isDeepStrictEqual } from "node:util";
import { openSite } from "./chromium.mjs";

const page = await openSite(process.env.SITE);
const { press } = page;
after(page.close);

const tally = () => page.run(() => document.querySelector(".tally").textContent);

test("the game plays and saves if the browser refuses to make an AudioContext", async () => {
  await page.visit();
  await page.run(() => {
    window.AudioContext = function () {
      throw new DOMException("There's no sound here.", "NotSupportedError");
    };
  });

  for (const push of ["6 down", "1 up"]) await press(`Push bar ${push}`);
  assert.equal(await tally(), "2 steps · 0 knocks");
  await page.visit({ lost: "" });
  assert.equal(await tally(), "2 steps · 0 knocks");
});

// This runs in the page. It notes which parts of Web Audio are used, and has one of them fail.
function tapWebAudio(refused) {
  window.used = new Set();
  const tapped = (name, perform) =>
    function (...args) {
      used.add(name);
      if (name !== refused) return new.target ? new perform(...args) : perform.apply(this, args);
      const refusal = new DOMException("There's no sound here.", "InvalidStateError");
      if (/resume|suspend|close/.test(name)) return Promise.reject(refusal);
      throw refusal;
    };

  const types = Object.getOwnPropertyNames(window).filter((it) => /^(Base)?Audio.|.Node$/.test(it));
  for (const type of types) {
    const { prototype } = window[type];
    for (const [key, member] of Object.entries(Object.getOwnPropertyDescriptors(prototype))) {
      if (typeof member.value !== "function" || key === "constructor") continue;
      prototype[key] = tapped(`${type}.${key}`, member.value);
    }

    window[type] = Object.assign(tapped(type, window[type]), { prototype });
  }
}

// These have every kind of outcome: held, knocked, slid, at an end, and opened.
const game = [
  "Pull the drawer",
  ...[
    "F left", "6 down", "6 down", "1 up", "2 up", "E right", "1 up", "C right", "3 down", "3 down",
    "F left", "F left",
  ].map((push) => `Push bar ${push}`),
  "Pull the drawer",
];

// All that the page says after each deed, and what it has saved by the end.
async function playRefusing(refused) {
  await page.visit({ motion: "reduce" });
  await page.run(tapWebAudio, refused);
  const said = [];
  for (const control of game) {
    await press(control);
    said.push(await page.run(() => document.body.innerText));
  }

  const saved = await page.run(() => Object.values(localStorage).find((it) => /"deeds"/.test(it)));
  return { said, saved };
}

test("the game is the same whichever call of Web Audio fails", async () => {
  const usual = await playRefusing(null);
  const used = await page.run(() => [...window.used]);
  assert.ok(used.includes("AudioContext") && used.includes("AudioScheduledSourceNode.start"));
  assert.match(usual.saved, /"is_opened":true/);

  const upsetting = [];
  for (const name of used) {
    if (!isDeepStrictEqual(await playRefusing(name), usual)) upsetting.push(name);
  }

  assert.deepEqual(upsetting, []);
});
