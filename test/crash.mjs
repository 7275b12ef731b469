#!/usr/bin/env node
// Chromium puts off writing its local storage to disk, so one that's killed loses the latest of it.
// A .tests file has no step for that.
import assert from "node:assert/strict";
import { test } from "node:test";
import { setTimeout as sleep } from "node:timers/promises";
import { page, press, textOf } from "./looking.mjs";

test("a game and its pencil marks outlast a browser that's killed", async () => {
  await page.visit();
  await press("Push bar 6 down", "Push bar F left", "Top left: blank");
  await sleep(3000);
  await page.visit({ lost: "local_storage" });
  await page.runUntil("[aria-label='Top left: notch, suspected']");
  assert.equal(await textOf(".tally"), "1 step · 1 knock");
});
