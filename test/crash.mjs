#!/usr/bin/env node
// Chromium puts off writing its local storage to disk, so one that's killed loses the latest of it.
// A .tests file has no step for that.
import assert from "node:assert/strict";
import { after, test } from "node:test";
import { setTimeout as sleep } from "node:timers/promises";
import { openSite } from "./chromium.mjs";

const page = await openSite(process.env.SITE);
after(page.close);

test("a game and its pencil marks outlast a browser that's killed", async () => {
  await page.visit();
  for (const control of ["Push bar 6 down", "Push bar F left", "Top left: blank"]) {
    await page.press(control);
  }

  await sleep(3000);
  await page.visit({ lost: "local_storage" });
  await page.runUntil("[aria-label='Top left: notch, suspected']");
  const tally = await page.run(() => document.querySelector(".tally").textContent);
  assert.equal(tally, "1 step · 1 knock");
});
