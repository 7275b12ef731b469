#!/usr/bin/env node
// Tests where things are on phones and in windows: that the box and the report fit, and that no
// control covers another.
import assert from "node:assert/strict";
import { test } from "node:test";
import {
  boundsOf, controls, coveredControls, knock, middlesOf, offScreen, openTheBox, page, press,
  pressAndSettle, showAt, textOf, wayIn,
} from "./looking.mjs";

const boxAndReport = ".box, .pad, .front, .handle, .report, .advice, .notice";

const scrollsSideways = () =>
  page.run(() => document.documentElement.scrollWidth > document.documentElement.clientWidth);

test("a desktop has a large box beside the report, and an upright phone has it above", async () => {
  for (const [width, height] of [[1280, 800], [1280, 400], [1000, 600], [390, 844], [320, 480]]) {
    await page.visit({ width, height });
    const [title, box, report] = await boundsOf("h1, .box, .report");
    const isKept = width > height
      ? box.right < report.left && box.width >= 384
      : title.bottom < box.top && box.bottom < report.top;
    assert.ok(isKept, `${width} by ${height}`);
  }
});

test("a press lands on the control that's seen there, wherever the bars are", async () => {
  for (const size of [{ width: 1280, height: 800 }, { width: 390, height: 1600 }]) {
    await page.visit(size);
    for (const push of [knock, ...wayIn]) {
      await pressAndSettle(push);
      assert.deepEqual([...await coveredControls(), ...await offScreen(controls)], []);
    }
  }
});

test("a small screen shows the box and the report, and scrolls to the sheet", async () => {
  for (const [width, height] of [
    [844, 390], [853, 533], [800, 600], [683, 650], [720, 790], [500, 500],
  ]) {
    await page.visit({ width, height });
    await pressAndSettle("Pull the drawer");
    assert.equal(await textOf(".report"), "The drawer is held fast. Bar F trembles.");
    assert.deepEqual([...await offScreen(boxAndReport), ...await coveredControls()], []);
    assert.equal(await scrollsSideways(), false);

    for (const part of [".plan", ".close-up"]) {
      await page.run((it) => document.querySelector(it).scrollIntoView({ block: "center" }), part);
      const covered = await coveredControls();
      assert.deepEqual([...await offScreen(part), ...covered], [], `${part} at ${width} by ${height}`);
    }
  }
});

// From the smallest phone to the largest, and some with the browser's bars taking part of the height.
const phonesOnTheirSides = [
  [568, 320], [667, 375], [667, 280], [740, 360], [844, 390], [844, 290], [854, 480], [932, 430],
  [956, 440], [960, 340],
];

test("any phone on its side shows the box and all that's said of it, from first to last", async () => {
  const wrong = [];
  for (const [width, height] of phonesOnTheirSides) {
    async function look(when) {
      await showAt(2000);
      const isWide = await scrollsSideways();
      const faults = [...await offScreen(boxAndReport), ...await coveredControls()];
      if (isWide || faults.length) wrong.push(`${width} by ${height}, ${when}: ${faults[0]}`);
    }

    await page.visit({ width, height });
    await look("at first");

    // This is the longest advice, and both notices come with it.
    await press("Push bar A left");
    await page.run(() => {
      const key = Object.keys(localStorage).find((it) => /"deeds"/.test(localStorage[it]));
      localStorage[key] = localStorage[key].slice(0, -1);
    });
    await page.visit({ width, height, lost: "indexeddb", query: "?box=oak" });
    assert.equal((await middlesOf(".notice")).length, 2);
    await look("with notices");

    await openTheBox();
    await look("once open");
  }

  assert.deepEqual(wrong, []);
});

test("five pins fit a phone either way up, and leave the box and the report showing", async () => {
  for (const [width, height] of [[320, 640], [568, 320], [667, 280], [844, 390]]) {
    await page.visit({ width, height });
    for (const push of wayIn) await press(push, "Pin this position");
    await showAt(2000);
    assert.equal((await middlesOf(".place")).length, 6);
    assert.deepEqual([...await offScreen(boxAndReport), ...await coveredControls()], []);
    const overflowing = await page.run(() => [...document.querySelectorAll("html, .places li")]
      .filter((it) => it.scrollWidth > it.clientWidth).length);
    assert.equal(overflowing, 0);
  }
});

// Any window that's at least 500 px each way has to fit. These are around the changes of layout.
const widths = [500, 560, 607, 608, 735, 736, 896, 897, 1920];
const heights = [500, 608, 609, 700, 767, 800, 830, 840, 864];

test("every size of window shows the box and the report, with the longest advice or open", async () => {
  const wrong = [];
  async function lookAtEverySize(when, hasTouch) {
    await showAt(2000);
    for (const width of widths) {
      for (const height of heights) {
        await page.resize(width, height, hasTouch);
        const [hidden] = await offScreen(boxAndReport);
        if (hidden || await scrollsSideways()) wrong.push(`${width} by ${height}, ${when}: ${hidden}`);
      }
    }
  }

  for (const hasTouch of [false, true]) {
    await page.visit({ hasTouch });
    await press("Push bar A left");
    assert.match(await textOf(".advice"), /closed for good/);
    await lookAtEverySize("shut", hasTouch);
    await page.run(() => (document.querySelector(".advice").style.letterSpacing = "1px"));
    await lookAtEverySize("in a wider font", hasTouch);
    await openTheBox();
    await lookAtEverySize("open", hasTouch);
  }

  assert.deepEqual(wrong, []);
});

test("a phone, or a window that has room for the report, has its box at full size", async () => {
  for (const [width, height, boxWidth] of [
    [390, 664, 366], [430, 600, 406], [844, 390, 333], [540, 800, 516], [720, 840, 608],
    [768, 1024, 608], [897, 500, 402], [1280, 800, 620],
  ]) {
    await page.visit({ width, height, hasTouch: true });
    const [box] = await boundsOf(".box");
    assert.equal(Math.round(box.width), boxWidth, `${width} by ${height}`);
  }
});

// How many pixels a CSS length comes to, in the report.
const pixelsIn = (length) =>
  page.run((it) => {
    const ruler = document.querySelector(".telling").appendChild(document.createElement("div"));
    ruler.style.height = it;
    const { height } = ruler.getBoundingClientRect();
    ruler.remove();
    return height;
  }, length);

test("each measure that app.css sizes the box by is true of its part, or just over", async () => {
  for (const hasTouch of [false, true]) {
    await page.visit({ width: 700, height: 700, hasTouch });
    const [masthead, box, line] = await boundsOf("header, .box, .report");
    const heightOfBox = (shape) => `calc(${box.width}px / var(${shape}))`;
    for (const [measure, height, mostToSpare] of [
      ["var(--masthead-height)", masthead.height, 0.1],
      ["var(--report-line)", line.height, 0.1],
      ["var(--report-height)", line.height + await pixelsIn("2lh"), 5],
      [heightOfBox("--box-shape"), box.height, 0.1],
      [heightOfBox("--loose-box-shape"), box.height, 5],
    ]) {
      const spare = await pixelsIn(measure) - height;
      assert.ok(0 <= spare && spare <= mostToSpare, `${measure} has ${spare} px to spare.`);
    }
  }
});
