#!/usr/bin/env node
// Tests that the chalk can be read on a phone, and reaches a screen reader.
import assert from "node:assert/strict";
import { test } from "node:test";
import {
  bars, boundsOf, coveredControls, expectAll, knock, middlesOf, offScreen, page, press,
  pressAndSettle, pushesIn, showAt, showingOf, wayIn,
} from "./looking.mjs";

test("on a phone each chalk mark is large enough to read, and is clear of the lid", async () => {
  for (const [width, height, least] of [[360, 740, 13], [667, 375, 11]]) {
    await page.visit({ width, height });
    for (const push of [knock, ...wayIn]) {
      await pressAndSettle(push);
      const patches = await boundsOf(".box .chalk rect");
      assert.ok(patches.length >= bars.length);
      expectAll(patches, (patch) => patch.width >= least && patch.height >= least);

      const edges = patches.flatMap(({ x, y, width: side }) =>
        [[0.15, 0.5], [0.85, 0.5], [0.5, 0.15], [0.5, 0.85]]
          .map(([across, down]) => ({ x: x + across * side, y: y + down * side })));
      expectAll(await showingOf(".chalk *", edges, ["fill", "stroke"]), (share) => share > 0.3);
    }
  }
});

async function findThreeLatches(size) {
  await page.visit({ ...size, query: "?box=master-16" });
  await press("Pull the drawer");
  for (const run of ["2 up, 2 up, D right, D right", "C left, C left"]) {
    await press(...pushesIn(run), "Pull the drawer");
  }

  await showAt(2000);
}

test("on a phone the drawer's three letters can be read in order, clear of the handle", async () => {
  const phones = [[320, 640, 13], [360, 740, 15], [568, 320, 13], [667, 280, 11], [844, 390, 16]];
  for (const [width, height, least] of phones) {
    await findThreeLatches({ width, height });
    const [front] = await boundsOf(".stringing");
    const handle = await boundsOf(".front > path, .front > circle");
    const [letters, marks] = [await boundsOf(".front text"), await boundsOf(".front .chalk")];
    const sizes = await page.run(() => [...document.querySelectorAll(".front text")]
      .map((it) => parseFloat(getComputedStyle(it).fontSize) * it.getScreenCTM().a));
    assert.equal(letters.length, 3);
    expectAll([...sizes, ...marks.map((mark) => mark.width)], (size) => size >= least);

    // Each begins after the one before it has ended.
    const row = letters.flatMap((letter, i) => [letter, marks[i]]);
    assert.ok(row.every((it, i) => it.left >= (row[i - 1]?.right ?? front.left)));
    expectAll(await boundsOf(".slate"), (slate) =>
      slate.top > front.top && slate.bottom < front.bottom && slate.right < front.right
        && handle.every((part) => slate.right < part.left || part.right < slate.left));

    const points = await middlesOf(".front text, .front .chalk");
    expectAll(await showingOf(".latch-chalk *", points, ["fill", "stroke"]), (share) => share > 0.7);
    assert.deepEqual([...await offScreen(".latch-chalk"), ...await coveredControls()], []);
  }
});

test("a screen reader gets the drawer's chalk with the drawer, unless it's turned off", async () => {
  await findThreeLatches();
  assert.equal(await page.descriptionOf("Pull the drawer"), "Bar C sure, Bar D sure, Bar F stopped");
  await press("Push bar C right");
  assert.equal(await page.descriptionOf("Pull the drawer"), "Bar C stopped, Bar D sure, Bar F stopped");
  await press("Chalk the bars");
  assert.equal(await page.descriptionOf("Pull the drawer"), "");
});
