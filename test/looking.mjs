// Opens the built site, and measures what's on the screen, for the scripts beside it.
import assert from "node:assert/strict";
import { after } from "node:test";
import { openSite } from "./chromium.mjs";

export const page = await openSite(process.env.SITE);
export const { press, textOf } = page;
after(page.close);

export const bars = [..."ABCDEF123456"];

// Shows every animation as it is this many milliseconds after it began.
export const showAt = (time) =>
  page.run((ms) => document.getAnimations().forEach((it) => (it.currentTime = ms)), time);

// Lets what each press starts come to rest before the next.
export async function pressAndSettle(...names) {
  for (const name of names) {
    await press(name);
    await showAt(2000);
  }
}

// Where each of these is on the screen.
export const middlesOf = (selector) =>
  page.run((all) => [...document.querySelectorAll(all)].map(middleOf), selector);

export const boundsOf = (selector) =>
  page.run((all) => [...document.querySelectorAll(all)]
    .map((it) => it.getBoundingClientRect().toJSON()), selector);

// From 0 for the same color, to 1 for black against white.
export const contrast = (a, b) => Math.max(...a.map((level, i) => Math.abs(level - b[i]))) / 255;

// The controls for pushes that are written as in "6 down, E right".
export const pushesIn = (text) => text.split(", ").map((push) => `Push bar ${push}`);

// The ten steps that free the first box's drawer, and a push that knocks before any of them.
export const wayIn =
  pushesIn("6 down, 1 up, 2 up, E right, 1 up, C right, 3 down, 3 down, F left, F left");
export const knock = "Push bar F left";

export async function openTheBox() {
  await press(knock, ...wayIn);
  await pressAndSettle("Pull the drawer");
}

export const controls = ".pad, .front, .crossing, button, select, input";

// Goes over the face of every control, and lists those where a press would land on something else.
// A point that's off the screen can't be pressed, so it's left to `offScreen`.
export const coveredControls = () =>
  page.run((all) => {
    const faces = document.querySelectorAll(all);
    return [...faces].flatMap((face) => {
      const control = face.closest("[role=button]") ?? face;
      if (control.ariaDisabled === "true") return [];
      const { left, right, top, bottom } = face.getBoundingClientRect();

      // The margin is for rounded corners.
      for (let x = left + 4; x < right - 4; x += 4) {
        for (let y = top + 4; y < bottom - 4; y += 4) {
          const pressed = document.elementFromPoint(x, y);
          if (!pressed || control.contains(pressed)) continue;
          return [control.ariaLabel ?? control.outerHTML.slice(0, 80)];
        }
      }

      return [];
    });
  }, controls);

// Lists those of these that aren't wholly on the screen.
export const offScreen = (selector) =>
  page.run((all) => [...document.querySelectorAll(all)].flatMap((element) => {
    const { left, right, top, bottom } = element.getBoundingClientRect();
    if (left >= 0 && top >= 0 && right <= innerWidth && bottom <= innerHeight) return [];
    return [element.closest("[role=button]")?.ariaLabel ?? element.getAttribute("class")];
  }), selector);

// How much of these parts shows at each point, from 0 to 1. It paints them black and then white,
// and measures what gets through whatever lies over them.
export async function showingOf(selector, points, paints = ["fill"]) {
  const paint = (color) =>
    page.run((all, style) => {
      for (const element of document.querySelectorAll(all)) Object.assign(element.style, style);
    }, selector, Object.fromEntries(paints.map((it) => [it, color])));

  await paint("black");
  const dark = await page.colorsAt(points);
  await paint("white");
  const light = await page.colorsAt(points);
  await paint("");
  return dark.map((color, i) => contrast(color, light[i]));
}

export const expectAll = (values, isRight) => assert.deepEqual(values.filter((it) => !isRight(it)), []);
