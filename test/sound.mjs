#!/usr/bin/env node
// A .tests file can't listen to the browser's Web Audio, or make it refuse.
import assert from "node:assert/strict";
import { after, test } from "node:test";
import { openSite } from "./chromium.mjs";

const page = await openSite(process.env.SITE);
const { press } = page;
after(page.close);

const tally = () => page.run(() => document.querySelector(".tally").textContent);

test("the game plays and saves if the browser refuses to make an AudioContext", async () => {
  await page.visit();
  await page.run(() => {
    window.AudioContext = function () {
      throw new DOMException("There's no sound here.", "NotSupportedError");
    };
  });

  for (const push of ["6 down", "1 up"]) await press(`Push bar ${push}`);
  assert.equal(await tally(), "2 steps · 0 knocks");
  await page.visit({ lost: "" });
  assert.equal(await tally(), "2 steps · 0 knocks");
});
