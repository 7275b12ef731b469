#!/usr/bin/env node
// Two windows that save at the same instant can lose a move. The tabs of a .tests file take turns,
// so it can't happen there.
import assert from "node:assert/strict";
import { test } from "node:test";
import { setTimeout as sleep } from "node:timers/promises";
import { page as site } from "./looking.mjs";

const [first, second] = [await site.openWindow(), await site.openWindow()];

async function waitFor(page, selector, pattern) {
  for (let tries = 0; tries < 600 && !pattern.test(await page.textOf(selector)); tries++) {
    await sleep(50);
  }

  assert.match(await page.textOf(selector), pattern);
}

async function visit(page, code) {
  await page.visit(`?box=${code}`);
  await waitFor(page, ".tally", /step/);
}

async function followHints(page, count) {
  for (let step = 0; step < count; step++) {
    await page.press("Hint");
    const [, move] = (await page.textOf(".report")).match(/^Try pushing bar (.*)\.$/);
    await page.press(`Push bar ${move}`);
  }
}

// With no screen, Chromium gives every window the focus, so this sends what a desktop's would.
const leave = (page) => page.run(() => dispatchEvent(new FocusEvent("blur")));

test("a walk in one window loses no move in another, and none of its own", async () => {
  await visit(first, "master-16");
  await visit(second, "apprentice-1");
  await followHints(first, 34);
  assert.equal(await first.textOf(".place"), "Start 34 steps away");
  await first.press("Start");
  await leave(first);
  for (let turn = 0; turn < 20; turn++) {
    await sleep(turn ? 290 : 50);
    await second.press(turn % 2 ? "Push bar 6 up" : "Push bar 6 down");
  }

  assert.equal(await second.textOf(".tally"), "20 steps · 0 knocks");
  await sleep(100);
  await first.press("Start");
  await waitFor(first, ".report", /^Back at the start\.$/);
  for (const [page, code, tally] of [
    [first, "master-16", "68 steps · 0 knocks"], [second, "apprentice-1", "20 steps · 0 knocks"],
  ]) {
    assert.equal(await page.textOf(".tally"), tally);
    await visit(page, code);
    assert.equal(await page.textOf(".tally"), tally);
  }
});

test("a window that has been left saves nothing more, but a move of the focus isn't leaving", async () => {
  await visit(first, "apprentice-2");
  await followHints(first, 10);
  const focus = (name) => first.run((it) => controlNamed(it).focus(), name);
  await focus("Start");
  await first.press("Start");
  await focus("Pull the drawer");
  await waitFor(first, ".tally", /^1[2-9] steps/);
  await leave(first);
  const saved = () => first.run(() => ({ ...localStorage }));
  const before = await saved();
  await sleep(1500);
  assert.deepEqual(await saved(), before);
});
