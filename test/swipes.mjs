#!/usr/bin/env node
// A finger pulls the drawer or scrolls the page, and never both. A .tests file can't read how far
// the page has scrolled, or fling it.
import assert from "node:assert/strict";
import { test } from "node:test";
import { setTimeout as sleep } from "node:timers/promises";
import { middlesOf, page, press, pushes, textOf } from "./looking.mjs";

const phone = { width: 390, height: 664, hasTouch: true, motion: "reduce" };

// Goes through these offsets from `start`, and rests at the last, so that the page isn't flung.
async function stroke(start, ...offsets) {
  await page.finger("Start", start);
  let [dx, dy] = [0, 0];
  for (const [toX, toY] of offsets) {
    for (let step = 1; step <= 5; step++) {
      await page.finger("Move", {
        x: start.x + dx + (toX - dx) * step / 5, y: start.y + dy + (toY - dy) * step / 5,
      });
    }

    [dx, dy] = [toX, toY];
  }

  await sleep(120);
  await page.finger("End", start);
  await page.run(() => drawn());
}

// Scrolls back to the top, and gives how far that was.
const scrollBack = () =>
  page.run(async () => {
    const distance = scrollY;
    scrollTo(0, 0);
    await drawn();
    return distance;
  });

test("a swipe up from the drawer scrolls, and a tap or a tug pulls it once", async () => {
  await page.visit(phone);
  const [drawer] = await middlesOf(".stringing");
  await stroke(drawer, [0, -200]);
  assert.equal(await textOf(".tally"), "0 steps · 0 knocks");
  assert.ok(await scrollBack() > 150);

  await stroke(drawer);
  assert.equal(await textOf(".tally"), "0 steps · 1 knock");
  await press("Push bar 6 down");
  await stroke(drawer, [0, 60]);
  assert.equal(await textOf(".tally"), "1 step · 2 knocks");

  for (const push of pushes.slice(2)) await press(push);
  await stroke(drawer, [0, -200]);
  assert.equal(await textOf(".tally"), "10 steps · 2 knocks");
});
