#!/usr/bin/env node
// A double tap in a dialog does just what one tap does. A .tests file can't tap the same point
// again once the control has gone from it.
import assert from "node:assert/strict";
import { test } from "node:test";
import { setTimeout as sleep } from "node:timers/promises";
import { page, press, pushes, showAt, textOf } from "./looking.mjs";

const hands = {
  finger: {
    down: (at, time) => page.finger("Start", at, time),
    up: (at, time) => page.finger("End", at, time),
  },
  mouse: {
    down: (at, time) => page.mouse("Pressed", at, "left", 1, time),
    up: (at, time) => page.mouse("Released", at, "left", 0, time),
  },
};

// The page is told the exact times, so a slow machine makes no difference. Gives the tap's time.
async function tap(hand, at, time = Date.now()) {
  await sleep(Math.max(time - Date.now(), 0));
  await hand.down(at, time);
  await hand.up(at, time + 30);
  await page.run(() => drawn());
  return time;
}

const doubleTap = async (hand, at) => tap(hand, at, await tap(hand, at) + 160);

// This runs in the page. A row of the shelf goes by its box's name.
function findButtons() {
  window.button = (name) => [...document.querySelectorAll("button, [role=button]")].findLast((it) =>
    (it.ariaLabel ?? (it.querySelector("span") ?? it).textContent) === name);
}

async function visit(options) {
  await page.visit({ motion: "reduce", ...options });
  await page.run(findButtons);
}

// As a key or a screen reader would.
async function choose(...names) {
  for (const name of names) {
    await page.run((it) => {
      button(it).dispatchEvent(new PointerEvent("click", { bubbles: true }));
      return drawn();
    }, name);
    await showAt(2000);
  }
}

const middleOf = (name) =>
  page.run((it) => {
    button(it).scrollIntoView({ block: "nearest" });
    const { x, y, width, height } = button(it).getBoundingClientRect();
    return { x: x + width / 2, y: y + height / 2 };
  }, name);

test("a double tap on a row of the shelf leaves a free drawer shut, for a later tap", async () => {
  const phone = { width: 390, height: 664, hasTouch: true };
  await visit(phone);
  for (const push of pushes.slice(1)) await press(push);
  await choose("Another box");
  await doubleTap(hands.finger, await middleOf("Apprentice box No. 1"));
  assert.equal(await textOf("dialog"), undefined);
  assert.equal(await textOf(".tally"), "10 steps · 0 knocks");
  await visit({ ...phone, lost: "" });
  assert.equal(await textOf(".tally"), "10 steps · 0 knocks");

  await choose("Another box");
  const row = await middleOf("Apprentice box No. 1");
  await tap(hands.finger, row, await doubleTap(hands.finger, row) + 500);
  assert.equal(await textOf(".report"), "The drawer slides open.");
});

test("a double tap on Start over begins the new attempt with no knock", async () => {
  await visit({ width: 390, height: 844, hasTouch: true });
  await press("Push bar 6 down");
  await choose("Another box", "Start this box over");
  await doubleTap(hands.finger, await middleOf("Start over"));
  assert.equal(await textOf(".tally"), "0 steps · 0 knocks");
  assert.equal(await textOf(".latch-chalk"), undefined);
});
