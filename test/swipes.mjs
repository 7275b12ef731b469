#!/usr/bin/env node
// A finger pulls the drawer or scrolls the page, and never both. A .tests file can't read how far
// the page has scrolled, or fling it.
import assert from "node:assert/strict";
import { test } from "node:test";
import { setTimeout as sleep } from "node:timers/promises";
import { middlesOf, page, press, textOf, wayIn } from "./looking.mjs";

const phone = { width: 390, height: 664, hasTouch: true, motion: "reduce" };

// Goes through these offsets from `start`, and rests at the last, so that the page isn't flung.
async function stroke(start, ...offsets) {
  await page.finger("Start", start);
  let [dx, dy] = [0, 0];
  for (const [toX, toY] of offsets) {
    for (let step = 1; step <= 5; step++) {
      await page.finger("Move", {
        x: start.x + dx + (toX - dx) * step / 5, y: start.y + dy + (toY - dy) * step / 5,
      });
    }

    [dx, dy] = [toX, toY];
  }

  await sleep(120);
  await page.finger("End", start);
  await page.run(() => drawn());
}

// Scrolls back to the top, and gives how far that was.
const scrollBack = () =>
  page.run(async () => {
    const distance = scrollY;
    scrollTo(0, 0);
    await drawn();
    return distance;
  });

test("a swipe up from the drawer scrolls, and a tap or a tug pulls it once", async () => {
  await page.visit(phone);
  const [drawer] = await middlesOf(".stringing");
  await stroke(drawer, [0, -200]);
  assert.equal(await textOf(".tally"), "0 steps · 0 knocks");
  assert.ok(await scrollBack() > 150);

  await stroke(drawer);
  assert.equal(await textOf(".tally"), "0 steps · 1 knock");
  const [firstStep, ...laterSteps] = wayIn;
  await press(firstStep);
  await stroke(drawer, [0, 60]);
  assert.equal(await textOf(".tally"), "1 step · 2 knocks");

  await press(...laterSteps);
  await stroke(drawer, [0, -200]);
  assert.equal(await textOf(".tally"), "10 steps · 2 knocks");
});

// A refusal that's repeated isn't tallied, so this goes by ear. A held drawer rings eight tones.
async function listenForPulls() {
  await page.run(() => {
    const { start } = AudioScheduledSourceNode.prototype;
    window.tones = [];
    AudioScheduledSourceNode.prototype.start = function (time) {
      tones.push(this);
      return start.call(this, time);
    };
  });
  return () => page.run(() => tones.splice(0).length / 8);
}

// Each has its offsets, how many pulls it asks for, and whether it scrolls.
const strokes = {
  "a tap": [[], 1, false],
  "a tap that slips up": [[[0, -7]], 1, false],
  "a tap that slips down and aside": [[[7, 7]], 1, false],
  "a short tug": [[[0, 18]], 1, false],
  "a long, slanting tug": [[[-40, 90]], 1, false],
  "a tug that's eased off and made again": [[[0, 50], [0, 0], [0, 50]], 1, false],
  "a short swipe up": [[[0, -40]], 0, true],
  "a slanting swipe up": [[[50, -120]], 0, true],
  "a swipe that's more across than up": [[[-70, -50]], 0, true],
  "a swipe up after a dip": [[[0, 8], [0, -120]], 0, true],
  "a swipe up and back past its start": [[[0, -100], [0, 60]], 0, false],
  "a swipe across": [[[70, 0]], 0, false],
};

// A browser that has no `pan-down` leaves every stroke on the box to the page.
for (const [browser, touchAction] of [["this browser", ""], ["one with no pan-down", "none"]]) {
  test(`in ${browser}, a finger on the drawer does just what it asks for`, async () => {
    await page.visit(phone);
    await page.run((it) => (document.querySelector(".box").style.touchAction = it), touchAction);
    await press("Pull the drawer");
    const pulls = await listenForPulls(), wrong = [];
    for (const part of [".handle", ".latch-chalk"]) {
      const [start] = await middlesOf(part);
      for (const [name, [offsets, ...expected]] of Object.entries(strokes)) {
        await stroke(start, ...offsets);
        const found = [await pulls(), await scrollBack() > 15];
        if (`${found}` !== `${expected}`) wrong.push(`${name} from ${part}: ${found}`);
      }
    }

    assert.deepEqual(wrong, []);
  });
}

test("a long press pulls once", async () => {
  await page.visit(phone);
  const [drawer] = await middlesOf(".stringing");
  const pulls = await listenForPulls();
  await page.finger("Start", drawer);
  await sleep(1200);
  await page.finger("End", drawer);
  await page.run(() => drawn());
  assert.equal(await pulls(), 1);
});

async function fling(from) {
  const time = Date.now();
  await page.finger("Start", from, time);
  for (let step = 1; step <= 6; step++) {
    await page.finger("Move", { x: from.x, y: from.y - 28 * step }, time + 8 * step);
  }

  await page.finger("End", from, time + 50);
  await page.run(async () => {
    for (let frame = 0; frame < 120 && scrollY < 300; frame++) await drawn();
  });
}

// The box stays put on a phone on its side. The page is made long, so that it can't stop itself.
test("a finger that comes down on a flung page doesn't push or pull, and the next does", async () => {
  for (const [part, offsets, tally] of [
    [".stringing", [], "0 steps · 1 knock"],
    [".stringing", [[0, 25]], "0 steps · 1 knock"],
    ["#bar-6-back .pad", [], "1 step · 0 knocks"],
    ["#bar-6-back .pad", [[0, -120]], "2 steps · 0 knocks"],
  ]) {
    await page.visit({ ...phone, width: 844, height: 390 });
    await page.run(() => (document.querySelector(".desk").style.height = "20000px"));
    const [[drawer], [start]] = [await middlesOf(".stringing"), await middlesOf(part)];
    await fling(drawer);
    await stroke(start, ...offsets);
    assert.deepEqual([await textOf(".tally"), await scrollBack() > 250], ["0 steps · 0 knocks", true]);
    await stroke(start, ...offsets);
    assert.equal(await textOf(".tally"), tally);
  }
});

test("a finger that drags a bar up never scrolls the page", async () => {
  await page.visit(phone);
  await stroke((await middlesOf("#bar-6-back .pad"))[0], [0, -120]);
  assert.deepEqual([await textOf(".tally"), await scrollBack()], ["2 steps · 0 knocks", 0]);
});
