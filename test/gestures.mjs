#!/usr/bin/env node
// A bar goes where the hand took it, however the gesture ends. A .tests file has just one way to
// let go of the mouse.
import assert from "node:assert/strict";
import { test } from "node:test";
import { middlesOf, page, press, textOf, wayIn } from "./looking.mjs";

const { mouse } = page;

// After these pushes the bar is at its middle stop, and is free to go either way.
const pushesToFree = { 1: ["Push bar 1 up"], F: wayIn.slice(0, -1) };

const ends = [["1", "up", 0, -1], ["1", "down", 0, 1], ["F", "left", -1, 0], ["F", "right", 1, 0]];

// How many pixels the hand goes inward and sideways, and how many steps inward that should make.
const gestures = [
  { name: "a tap", inward: 0, sideways: 0, steps: 1, isTap: true },
  { name: "a shaky tap", inward: -5, sideways: 5, steps: 1, isTap: true },
  { name: "a nudge", inward: 12, sideways: 0, steps: 1, isTap: true },
  { name: "a short pull", inward: -12, sideways: 0, steps: 0 },
  { name: "a swipe across", inward: 0, sideways: 60, steps: 0 },
  { name: "a push", inward: 25, sideways: -60, steps: 1 },
  { name: "a pull", inward: -25, sideways: 0, steps: -1 },
];

const endings = {
  "a release": (at) => mouse("Released", at, "left", 0),
  "a release while another button is down": async (at) => {
    await mouse("Pressed", at, "middle", 5);
    await mouse("Released", at, "left", 4);
    await mouse("Released", at, "middle", 0);
  },
  // A context menu takes the release, and the page next hears of a mouse that's passing by.
  "a release that's never heard": async (_, nearby) => {
    await mouse("Moved", nearby, "none", 0);
    await mouse("Released", { x: 1, y: 1 }, "left", 0);
  },
};

// How far the bar is drawn from its middle stop, in steps to the right or down.
const stopOf = (bar) =>
  page.run((name) => {
    const { translate } = document.querySelector(`.box [data-bar="${name}"]`).style;
    return translate.split(" ").reduce((sum, length) => sum + parseInt(length) / 16, 0);
  }, bar);

async function returnToMiddle(bar) {
  const stop = await stopOf(bar);
  if (stop === 0) return;
  const [, direction] = ends.find(([name, , dx, dy]) => name === bar && dx + dy === -stop);
  await page.run((name) => {
    controlNamed(name).dispatchEvent(new KeyboardEvent("keydown", { key: "Enter", bubbles: true }));
    return drawn();
  }, `Push bar ${bar} ${direction}`);
}

for (const [bar, direction, dx, dy] of ends) {
  test(`the end that pushes bar ${bar} ${direction} follows the hand`, async () => {
    await page.visit({ motion: "reduce" });
    await press(...pushesToFree[bar]);
    const [start] = await middlesOf(`[aria-label="Push bar ${bar} ${direction}"] .pad`);
    const handAt = (inward, sideways) => ({
      x: start.x + inward * dx + sideways * dy,
      y: start.y + inward * dy + sideways * dx,
    });

    const wrong = [];
    for (const { name, inward, sideways, steps, isTap } of gestures) {
      for (const [ending, letGo] of Object.entries(endings)) {
        assert.equal(await stopOf(bar), 0);
        await mouse("Pressed", start, "left", 1);
        if (inward || sideways) await mouse("Moved", handAt(inward, sideways), "left", 1);
        await letGo(handAt(inward, sideways), handAt(-18, 0));
        await page.run(() => drawn());

        const made = (await stopOf(bar)) * (dx + dy);
        const expected = isTap && ending.endsWith("never heard") ? 0 : steps;
        if (made !== expected) wrong.push(`${name}, and ${ending}: ${made} steps`);
        await returnToMiddle(bar);
      }
    }

    assert.deepEqual(wrong, []);
  });
}

test("a mouse pulls the drawer only by its left button, and a pen only as it lifts", async () => {
  await page.visit({ motion: "reduce" });
  const [drawer] = await middlesOf(".stringing");
  const tally = () => page.run(() => drawn()).then(() => textOf(".tally"));

  for (const [button, held] of [["middle", 4], ["right", 2]]) {
    await mouse("Pressed", drawer, button, held);
    await mouse("Released", drawer, button, 0);
    assert.equal(await tally(), "0 steps · 0 knocks");
  }

  await page.pen("Pressed", drawer);
  assert.equal(await tally(), "0 steps · 0 knocks");
  await page.pen("Released", drawer);
  assert.equal(await tally(), "0 steps · 1 knock");
});
