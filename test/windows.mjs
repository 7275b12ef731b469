#!/usr/bin/env node
// Any window that's at least 500 px each way shows the whole box, the report and its advice.
import assert from "node:assert/strict";
import { test } from "node:test";
import {
  boundsOf, boxAndReport, coveredControls, offScreen, openTheBox, page, press, pressAndSettle,
  showAt, textOf,
} from "./looking.mjs";

const scrollsSideways = () =>
  page.run(() => document.documentElement.scrollWidth > document.documentElement.clientWidth);

test("a small window shows the box and the report, and scrolls to the sheet", async () => {
  for (const [width, height] of [[853, 533], [800, 600], [683, 650], [720, 790], [500, 500]]) {
    await page.visit({ width, height });
    await pressAndSettle("Pull the drawer");
    assert.equal(await textOf(".report"), "The drawer is held fast. Bar F trembles.");
    assert.deepEqual([...await offScreen(boxAndReport), ...await coveredControls()], []);
    assert.equal(await scrollsSideways(), false);

    for (const part of [".plan", ".close-up"]) {
      await page.run((it) => document.querySelector(it).scrollIntoView({ block: "center" }), part);
      const covered = await coveredControls();
      assert.deepEqual([...await offScreen(part), ...covered], [], `${part} at ${width} by ${height}`);
    }
  }
});

const widths = [500, 560, 607, 608, 735, 736, 896, 897, 1920];
const heights = [500, 608, 609, 700, 767, 800, 830, 840, 864];

test("every size of window shows them, with the longest advice and once the box is open", async () => {
  const wrong = [];
  async function lookAtEverySize(when, hasTouch) {
    await showAt(2000);
    for (const width of widths) {
      for (const height of heights) {
        await page.resize(width, height, hasTouch);
        const [hidden] = await offScreen(boxAndReport);
        if (hidden || await scrollsSideways()) wrong.push(`${width} by ${height}, ${when}: ${hidden}`);
      }
    }
  }

  for (const hasTouch of [false, true]) {
    await page.visit({ hasTouch });
    await press("Push bar A left");
    assert.match(await textOf(".advice"), /closed for good/);
    await lookAtEverySize("shut", hasTouch);
    await page.run(() => (document.querySelector(".advice").style.letterSpacing = "1px"));
    await lookAtEverySize("in a wider font", hasTouch);
    await openTheBox();
    await lookAtEverySize("open", hasTouch);
  }

  assert.deepEqual(wrong, []);
});

test("a phone, or a window that has room for them, has its box at full size", async () => {
  for (const [width, height, boxWidth] of [
    [390, 664, 366], [430, 600, 406], [844, 390, 333], [540, 800, 516], [720, 840, 608],
    [768, 1024, 608], [897, 500, 402], [1280, 800, 620],
  ]) {
    await page.visit({ width, height, hasTouch: true });
    const [box] = await boundsOf(".box");
    assert.equal(Math.round(box.width), boxWidth, `${width} by ${height}`);
  }
});

// How many pixels a CSS length comes to, in the report.
const pixelsIn = (length) =>
  page.run((it) => {
    const ruler = document.querySelector(".telling").appendChild(document.createElement("div"));
    ruler.style.height = it;
    const { height } = ruler.getBoundingClientRect();
    ruler.remove();
    return height;
  }, length);

test("each measure that app.css sizes the box by is true of its part, or just over", async () => {
  for (const hasTouch of [false, true]) {
    await page.visit({ width: 700, height: 700, hasTouch });
    const [masthead, box, line] = await boundsOf("header, .box, .report");
    const heightOfBox = (shape) => `calc(${box.width}px / var(${shape}))`;
    for (const [measure, height, mostToSpare] of [
      ["var(--masthead-height)", masthead.height, 0.1],
      ["var(--report-line)", line.height, 0.1],
      ["var(--report-height)", line.height + await pixelsIn("2lh"), 5],
      [heightOfBox("--box-shape"), box.height, 0.1],
      [heightOfBox("--loose-box-shape"), box.height, 5],
    ]) {
      const spare = await pixelsIn(measure) - height;
      assert.ok(0 <= spare && spare <= mostToSpare, `${measure} has ${spare} px to spare.`);
    }
  }
});
