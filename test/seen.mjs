#!/usr/bin/env node
// Tests what a player sees the bars and the wood do. A step in a .tests file finishes every CSS
// animation, and can't read an SVG's colors, so those tests can only tell that a class is set.
import assert from "node:assert/strict";
import { test } from "node:test";
import {
  bars, contrast, expectAll, middlesOf, openTheBox, page, press, showAt, showingOf,
} from "./looking.mjs";

// In the first box F holds the drawer, 3 holds F, and E holds 3.
const refusals = [["Pull the drawer", "F"], ["Push bar F left", "3"], ["Push bar 3 down", "E"]];

// Turns the measures of layout.stet into points on the screen.
const onScreen = (points) =>
  page.run((all) => all.map((point) => {
    const matrix = document.querySelector(".whole").getScreenCTM();
    return new DOMPoint(...point).matrixTransform(matrix).toJSON();
  }), points);

const track = (bar) => (bars.indexOf(bar) % 6) * 74 - 185;
const isLettered = (bar) => bars.indexOf(bar) < 6;
const onBar = (bar, along, across = 0) =>
  isLettered(bar) ? [along, track(bar) + across] : [track(bar) + across, along];

// A line of colors across each bar, just where it comes out from under the lid.
async function lookAtEnds() {
  const line = Array.from({ length: 73 }, (_, i) => i - 36);
  const points = bars.flatMap((bar) => line.map((across) => onBar(bar, -281, across)));
  const colors = await page.colorsAt(await onScreen(points));
  return bars.map((_, i) => colors.slice(i * line.length, (i + 1) * line.length));
}

const changedBars = (before, now) =>
  bars.filter((_, i) => before[i].some((color, at) => contrast(color, now[i][at]) > 0.25));

// A tremble is at least three swings from side to side, each of a pixel or more to either side.
async function expectOnlyTrembler(blocker) {
  const frames = [];
  for (let time = 0; time <= 300; time += 10) {
    await showAt(time);
    const middles = await middlesOf(".box .bar .wood");
    frames.push({ time, sideways: middles.map(({ x, y }, i) => (isLettered(bars[i]) ? y : x)) });
  }

  const swaysOf = (i) => frames.map((frame) => frame.sideways[i] - frames[0].sideways[i]);
  assert.deepEqual(bars.filter((_, i) => swaysOf(i).some((it) => Math.abs(it) > 0.1)), [blocker]);

  const sways = swaysOf(bars.indexOf(blocker));
  const sides = sways.filter((it) => Math.abs(it) >= 1).map(Math.sign);
  const swings = sides.filter((side, i) => i > 0 && side !== sides[i - 1]).length;
  assert.ok(swings >= 3, `Bar ${blocker} swung ${swings} times.`);

  // It has to reach the screen too, and not be hidden or covered.
  await showAt(frames[sways.indexOf(Math.min(...sways))].time);
  const toOneSide = await lookAtEnds();
  await showAt(frames[sways.indexOf(Math.max(...sways))].time);
  assert.ok(changedBars(toOneSide, await lookAtEnds()).includes(blocker));
}

test("the blocker is seen to tremble, no other bar is, and then it's still", async () => {
  await page.visit();
  for (const [control, blocker] of refusals) {
    await press(control);
    await expectOnlyTrembler(blocker);
  }

  await page.runUntil("main:not(.moving)");
  await showAt(1000);
  assert.equal(await page.run(() => document.getAnimations().length), 0);
});

test("with reduced motion the blocker is lit instead, and no other bar is", async () => {
  await page.visit({ motion: "reduce" });
  const [atRest, barMiddles] = [await lookAtEnds(), await middlesOf(".box .bar .wood")];
  for (const [control, blocker] of refusals) {
    await press(control);
    await showAt(20);
    assert.deepEqual(await middlesOf(".box .bar .wood"), barMiddles);
    await showAt(300);
    assert.deepEqual(changedBars(atRest, await lookAtEnds()), [blocker]);
  }
});

// A point on each bar that's under the lid, beyond its crossings and their notches.
const underTheLid = () => onScreen(bars.map((bar) => onBar(bar, 255)));

test("the wood is solid while the box is shut, and is seen through once it's open", async () => {
  await page.visit();

  // The middle of a bar's end is under its chalk.
  const besideTheLid = await onScreen(bars.map((bar) => onBar(bar, -281, 20)));
  expectAll(await showingOf(".wood", besideTheLid), (share) => share > 0.5);
  expectAll(await showingOf(".channel", besideTheLid), (share) => share === 0);
  expectAll(await showingOf(".wood", await underTheLid()), (share) => share === 0);

  await openTheBox();
  await page.runUntil(".mechanism");
  await showAt(2000);

  // A channel is under both the lid and its bar.
  expectAll(await showingOf(".channel", await underTheLid()), (share) => share > 0.3);
  expectAll(await showingOf(".wood", await underTheLid()), (share) => share > 0.15);

  const teethAndPegs = await middlesOf(".brass");
  assert.equal(teethAndPegs.length, 12);
  expectAll(await showingOf(".brass", teethAndPegs), (share) => share > 0.7);
  expectAll(await showingOf(".cut, .brass", await middlesOf(".cut")), (share) => share > 0.7);
});

test("in the replay the blocker is seen to tremble, and no bar glides through another", async () => {
  const barMiddles = () => middlesOf(".box .bar .wood");
  async function expectSettledBy(time) {
    await showAt(time);
    const then = await barMiddles();
    await showAt(2000);
    assert.deepEqual(then, await barMiddles());
  }

  await page.visit();
  await openTheBox();
  await page.runUntil(".whole.clear:not(.open)");
  await showAt(2000);
  await page.runUntil(".trembling");
  await expectOnlyTrembler("3");

  // A step has to be over before the next one, even at the quickest pace in replay.stet.
  await page.runUntil("main:not(:has(.blocker))");
  await expectSettledBy(180);

  // The slider makes a jump, even just after a step. A glide would take bars through each other.
  const before = await barMiddles();
  await page.run(() => {
    const slider = document.querySelector("[aria-label=Replay]");
    slider.value = 10;
    slider.dispatchEvent(new Event("input", { bubbles: true }));
    return drawn();
  });
  await expectSettledBy(0);
  assert.notDeepEqual(await barMiddles(), before);
});
