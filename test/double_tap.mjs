#!/usr/bin/env node
// A double tap in a dialog does just what one tap does. A .tests file can't tap the same point
// again once the control has gone from it.
import assert from "node:assert/strict";
import { test } from "node:test";
import { setTimeout as sleep } from "node:timers/promises";
import { controls, page, press, pressAndSettle, showAt, textOf, wayIn } from "./looking.mjs";

const hands = {
  finger: {
    down: (at, time) => page.finger("Start", at, time),
    up: (at, time) => page.finger("End", at, time),
  },
  mouse: {
    down: (at, time) => page.mouse("Pressed", at, "left", 1, time),
    up: (at, time) => page.mouse("Released", at, "left", 0, time),
  },
};

// The page is told the exact times, so a slow machine makes no difference. Gives the tap's time.
async function tap(hand, at, time = Date.now()) {
  await sleep(Math.max(time - Date.now(), 0));
  await hand.down(at, time);
  await hand.up(at, time + 30);
  await page.run(() => drawn());
  return time;
}

const doubleTap = async (hand, at) => tap(hand, at, await tap(hand, at) + 160);

const visit = (options) => page.visit({ motion: "reduce", ...options });

// Scrolls to a control, and gives the point to tap it at.
const aimAt = (name) =>
  page.run((it) => {
    controlNamed(it).scrollIntoView({ block: "nearest" });
    return middleOf(controlNamed(it));
  }, name);

test("a double tap on a row of the shelf leaves a free drawer shut, for a later tap", async () => {
  const phone = { width: 390, height: 664, hasTouch: true };
  await visit(phone);
  await press(...wayIn);
  await pressAndSettle("Another box");
  await doubleTap(hands.finger, await aimAt("Apprentice box No. 1"));
  assert.equal(await textOf("dialog"), undefined);
  assert.equal(await textOf(".tally"), "10 steps · 0 knocks");
  await visit({ ...phone, lost: "" });
  assert.equal(await textOf(".tally"), "10 steps · 0 knocks");

  await pressAndSettle("Another box");
  const row = await aimAt("Apprentice box No. 1");
  await tap(hands.finger, row, await doubleTap(hands.finger, row) + 500);
  assert.equal(await textOf(".report"), "The drawer slides open.");
});

test("a double tap on Start over begins the new attempt with no knock", async () => {
  await visit({ width: 390, height: 844, hasTouch: true });
  await press("Push bar 6 down");
  await pressAndSettle("Another box", "Start this box over");
  await doubleTap(hands.finger, await aimAt("Start over"));
  assert.equal(await textOf(".tally"), "0 steps · 0 knocks");
  assert.equal(await textOf(".latch-chalk"), undefined);
});

test("a key, a tap elsewhere and a double tap that's all on the box never wait", async () => {
  await visit({ width: 390, height: 664, hasTouch: true });
  const [bar, otherBar] = [await aimAt("Push bar 6 down"), await aimAt("Push bar 1 up")];
  await pressAndSettle("Another box");
  const time = await tap(hands.finger, await aimAt("Close"));
  await tap(hands.finger, bar, time + 160);
  await doubleTap(hands.finger, otherBar);
  assert.equal(await textOf(".tally"), "3 steps · 0 knocks");

  await pressAndSettle("Another box");
  await doubleTap(hands.finger, await aimAt("Close"));
  await pressAndSettle("Step back");
  await page.run(() => document.querySelector("main")
    .dispatchEvent(new KeyboardEvent("keydown", { key: "p", bubbles: true })));
  await page.run(() => drawn());
  assert.equal(await textOf(".tally"), "4 steps · 1 knock");
});

test("a double tap orders one box, even if the page is too busy to draw between its taps", async () => {
  for (const [name, hand] of Object.entries(hands)) {
    await visit({ width: 390, height: 664, hasTouch: name === "finger", motion: "no-preference" });
    await pressAndSettle("Another box");
    const [at, time] = [await aimAt("New master box"), Date.now()];
    await Promise.all([
      page.run(() => { for (const until = Date.now() + 600; Date.now() < until;); }),
      hand.down(at, time), hand.up(at, time + 30), hand.down(at, time + 160), hand.up(at, time + 190),
    ]);
    await page.run(() => drawn());
    assert.equal(await textOf(".tally"), "0 steps · 0 knocks");
    await pressAndSettle("Another box");
    assert.equal(await page.run(() => document.querySelectorAll("dialog li").length), 2);
  }
});

// All that a tap could change.
const state = () =>
  page.run(() => JSON.stringify([
    document.body.textContent, { ...localStorage }, document.activeElement.cloneNode().outerHTML,
    [...document.querySelectorAll("input, select")].map((it) => [it.value, it.checked]),
  ]));

// The second tap is a little off, as a hand's is.
async function secondTapActs(hand, at) {
  const time = await tap(hand, at);
  await showAt(2000);
  const afterOne = await state();
  await tap(hand, { x: at.x + 3, y: at.y - 3 }, time + 160);
  return afterOne !== await state();
}

const closeDialogs = async () => {
  if (await textOf("dialog.confirm")) await pressAndSettle("Cancel");
  if (await textOf(".cutaways")) await pressAndSettle("Back to the box");
  if (await textOf("dialog")) await pressAndSettle("Close");
};

// The presses that lead to each control that opens or closes a dialog, and then that control.
const routes = [
  ["How it works"], ["How it works", "Back to the box"], ["Another box"],
  ...["Close", "Apprentice box No. 1", "New journeyman box", "Start this box over"]
    .map((control) => ["Another box", control]),
  ...["Cancel", "Start over"].map((control) => ["Another box", "Start this box over", control]),
];

test("a second tap adds nothing to one that opens or closes a dialog, on any screen", async () => {
  const wrong = [];
  for (const [width, height, hand] of [
    [390, 664, "finger"], [390, 844, "finger"], [844, 390, "finger"], [1280, 800, "mouse"],
  ]) {
    await visit({ width, height, hasTouch: hand === "finger" });
    for (const route of routes) {
      await pressAndSettle(...route.slice(0, -1));
      if (await secondTapActs(hands[hand], await aimAt(route.at(-1)))) {
        wrong.push(`${width} by ${height}: ${route.at(-1)}`);
      }

      await closeDialogs();
      await sleep(250);
    }
  }

  assert.deepEqual(wrong, []);
});

// A tap outside a dialog closes it, so that can stand for a button that lies over anything.
test("neither tap reaches any kind of control behind a dialog, shut or open", async () => {
  const wrong = [];
  for (const hand of Object.keys(hands)) {
    await visit({ hasTouch: hand === "finger" });
    await press(...wayIn);
    for (const isOpen of [false, true]) {
      if (isOpen) await press("Pull the drawer");
      const count = await page.run((all) => {
        const kindOf = (it) => `${it.tagName} ${it.type} ${it.classList[0]}`;
        window.samples = [...new Map([...document.querySelectorAll(all)]
          .filter((it) => !it.disabled).map((it) => [kindOf(it), it])).values()];
        return samples.length;
      }, controls);

      for (let i = 0; i < count; i++) {
        await pressAndSettle("How it works");
        const [at, name] = await page.run((it) => {
          document.querySelector("dialog").style.translate = "-200vw";
          samples[it].scrollIntoView({ block: "nearest" });
          return [middleOf(samples[it]), samples[it].outerHTML.slice(0, 60)];
        }, i);
        const saved = await page.run(() => JSON.stringify(localStorage));
        const hasActed = await secondTapActs(hands[hand], at)
          || saved !== await page.run(() => JSON.stringify(localStorage));
        if (hasActed || await textOf("dialog")) wrong.push(`${hand}: ${name}`);
        await closeDialogs();
      }
    }
  }

  assert.deepEqual(wrong, []);
});
