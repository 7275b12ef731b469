#!/usr/bin/env node
// Any window that's at least 500 px each way shows the whole box, the report and its advice.
import assert from "node:assert/strict";
import { test } from "node:test";
import { coveredControls, offScreen, page, press, showAt, textOf } from "./looking.mjs";

const boxAndReport = ".box, .pad, .front, .handle, .report, .advice";

const scrollsSideways = () =>
  page.run(() => document.documentElement.scrollWidth > document.documentElement.clientWidth);

test("a small window shows the box and the report, and scrolls to the sheet", async () => {
  for (const [width, height] of [[853, 533], [800, 600], [683, 650], [720, 790], [500, 500]]) {
    await page.visit({ width, height });
    await press("Pull the drawer");
    await showAt(2000);
    assert.equal(await textOf(".report"), "The drawer is held fast. Bar F trembles.");
    assert.deepEqual([...await offScreen(boxAndReport), ...await coveredControls()], []);
    assert.equal(await scrollsSideways(), false);

    for (const part of [".plan", ".close-up"]) {
      await page.run((it) => document.querySelector(it).scrollIntoView({ block: "center" }), part);
      const covered = await coveredControls();
      assert.deepEqual([...await offScreen(part), ...covered], [], `${part} at ${width} by ${height}`);
    }
  }
});
