#!/usr/bin/env node
// A bar goes where the hand took it, however the gesture ends. A .tests file has just one way to
// let go of the mouse.
import assert from "node:assert/strict";
import { after, test } from "node:test";
import { openSite } from "./chromium.mjs";

const page = await openSite(process.env.SITE);
const { mouse } = page;
after(page.close);

// After these pushes the bar is at its middle stop, and is free to go either way.
const pushesToFree = {
  1: ["1 up"],
  F: ["6 down", "1 up", "2 up", "E right", "1 up", "C right", "3 down", "3 down", "F left"],
};

const ends = [["1", "up", 0, -1], ["1", "down", 0, 1], ["F", "left", -1, 0], ["F", "right", 1, 0]];

// How many pixels the hand goes inward and sideways, and how many steps inward that should make.
const gestures = [
  { name: "a tap", inward: 0, sideways: 0, steps: 1, isTap: true },
  { name: "a shaky tap", inward: -5, sideways: 5, steps: 1, isTap: true },
  { name: "a nudge", inward: 12, sideways: 0, steps: 1, isTap: true },
  { name: "a short pull", inward: -12, sideways: 0, steps: 0 },
  { name: "a swipe across", inward: 0, sideways: 60, steps: 0 },
  { name: "a push", inward: 25, sideways: -60, steps: 1 },
  { name: "a pull", inward: -25, sideways: 0, steps: -1 },
];

const endings = {
  "a release": (at) => mouse("Released", at, "left", 0),
  "a release while another button is down": async (at) => {
    await mouse("Pressed", at, "middle", 5);
    await mouse("Released", at, "left", 4);
    await mouse("Released", at, "middle", 0);
  },
  // A context menu takes the release, and the page next hears of a mouse that's passing by.
  "a release that's never heard": async (_, nearby) => {
    await mouse("Moved", nearby, "none", 0);
    await mouse("Released", { x: 1, y: 1 }, "left", 0);
  },
};

// How far the bar is drawn from its middle stop, in steps to the right or down.
const stopOf = (bar) =>
  page.run((name) => {
    const { translate } = document.querySelector(`.box [data-bar="${name}"]`).style;
    return translate.split(" ").reduce((sum, length) => sum + parseInt(length) / 16, 0);
  }, bar);

const middleOf = (label) =>
  page.run((name) => {
    const pad = document.querySelector(`[aria-label="${name}"] .pad`).getBoundingClientRect();
    return { x: pad.x + pad.width / 2, y: pad.y + pad.height / 2 };
  }, label);

async function returnToMiddle(bar) {
  const stop = await stopOf(bar);
  if (stop === 0) return;
  const [, direction] = ends.find(([name, , dx, dy]) => name === bar && dx + dy === -stop);
  await page.run((name) => {
    const end = document.querySelector(`[aria-label="${name}"]`);
    end.dispatchEvent(new KeyboardEvent("keydown", { key: "Enter", bubbles: true }));
    return drawn();
  }, `Push bar ${bar} ${direction}`);
}

for (const [bar, direction, dx, dy] of ends) {
  test(`the end that pushes bar ${bar} ${direction} follows the hand`, async () => {
    await page.visit({ motion: "reduce" });
    for (const push of pushesToFree[bar]) await page.press(`Push bar ${push}`);
    const start = await middleOf(`Push bar ${bar} ${direction}`);
    const place = (inward, sideways) => ({
      x: start.x + inward * dx + sideways * dy,
      y: start.y + inward * dy + sideways * dx,
    });

    const wrong = [];
    for (const { name, inward, sideways, steps, isTap } of gestures) {
      for (const [ending, letGo] of Object.entries(endings)) {
        assert.equal(await stopOf(bar), 0);
        await mouse("Pressed", start, "left", 1);
        if (inward || sideways) await mouse("Moved", place(inward, sideways), "left", 1);
        await letGo(place(inward, sideways), place(-18, 0));
        await page.run(() => drawn());

        const made = (await stopOf(bar)) * (dx + dy);
        const expected = isTap && ending.endsWith("never heard") ? 0 : steps;
        if (made !== expected) wrong.push(`${name}, and ${ending}: ${made} steps`);
        await returnToMiddle(bar);
      }
    }

    assert.deepEqual(wrong, []);
  });
}

test("a mouse pulls the drawer only by its left button, and a pen only as it lifts", async () => {
  await page.visit({ motion: "reduce" });
  const drawer = await page.run(() => {
    const { x, y, width, height } = document.querySelector(".stringing").getBoundingClientRect();
    return { x: x + width / 2, y: y + height / 2 };
  });
  const tally = () => page.run(() => drawn().then(() => document.querySelector(".tally").textContent));

  for (const [button, held] of [["middle", 4], ["right", 2]]) {
    await mouse("Pressed", drawer, button, held);
    await mouse("Released", drawer, button, 0);
    assert.equal(await tally(), "0 steps · 0 knocks");
  }

  await page.pen("Pressed", drawer);
  assert.equal(await tally(), "0 steps · 0 knocks");
  await page.pen("Released", drawer);
  assert.equal(await tally(), "0 steps · 1 knock");
});
