#!/usr/bin/env node
// Two windows that save at the same instant can lose a move. The tabs of a .tests file take turns,
// so it can't happen there.
import assert from "node:assert/strict";
import { after, test } from "node:test";
import { setTimeout as sleep } from "node:timers/promises";
import { openSite } from "./chromium.mjs";

const site = await openSite(process.env.SITE);
after(site.close);
const [first, second] = [await site.openWindow(), await site.openWindow()];

const textOf = (page, selector) =>
  page.run((it) => document.querySelector(it)?.textContent, selector);

async function waitFor(page, selector, pattern) {
  for (let tries = 0; tries < 600 && !pattern.test(await textOf(page, selector)); tries++) {
    await sleep(50);
  }

  assert.match(await textOf(page, selector), pattern);
}

async function visit(page, code) {
  await page.visit(`?box=${code}`);
  await waitFor(page, ".tally", /step/);
}

const click = (page, selector) =>
  page.run((it) => {
    document.querySelector(it).dispatchEvent(new PointerEvent("click", { bubbles: true }));
  }, selector);

const push = (page, move) => click(page, `[aria-label="Push bar ${move}"]`);

async function followHints(page, count) {
  for (let step = 0; step < count; step++) {
    await click(page, "button:has(+ .tally)");
    await push(page, (await textOf(page, ".report")).match(/^Try pushing bar (.*)\.$/)[1]);
  }
}

// With no screen, Chromium gives every window the focus, so this sends what a desktop's would.
const leave = (page) => page.run(() => dispatchEvent(new FocusEvent("blur")));

test("a walk in one window loses no move in another, and none of its own", async () => {
  await visit(first, "master-16");
  await visit(second, "apprentice-1");
  await followHints(first, 34);
  assert.equal(await textOf(first, ".place"), "Start 34 steps away");
  await click(first, ".place");
  await leave(first);
  for (let turn = 0; turn < 20; turn++) {
    await sleep(turn ? 290 : 50);
    await push(second, turn % 2 ? "6 up" : "6 down");
  }

  assert.equal(await textOf(second, ".tally"), "20 steps · 0 knocks");
  await sleep(100);
  await click(first, ".place");
  await waitFor(first, ".report", /^Back at the start\.$/);
  for (const [page, code, tally] of [
    [first, "master-16", "68 steps · 0 knocks"], [second, "apprentice-1", "20 steps · 0 knocks"],
  ]) {
    assert.equal(await textOf(page, ".tally"), tally);
    await visit(page, code);
    assert.equal(await textOf(page, ".tally"), tally);
  }
});

test("a window that has been left saves nothing more, but a move of the focus isn't leaving", async () => {
  await visit(first, "apprentice-2");
  await followHints(first, 10);
  await first.run(() => {
    document.querySelector(".place").focus();
    document.querySelector(".place").click();
    document.querySelector(".front").focus();
  });
  await waitFor(first, ".tally", /^1[2-9] steps/);
  await leave(first);
  const saved = () => first.run(() => ({ ...localStorage }));
  const before = await saved();
  await sleep(1500);
  assert.deepEqual(await saved(), before);
});
