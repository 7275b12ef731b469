// Shows the built site in Chromium, with time standing still unless a test moves it.
import { spawn } from "node:child_process";
import { EventEmitter, once } from "node:events";
import { existsSync } from "node:fs";
import { mkdtemp, readFile, rm } from "node:fs/promises";
import { createServer } from "node:http";
import { tmpdir } from "node:os";
import { delimiter, extname, join } from "node:path";

const contentTypes = {
  ".html": "text/html",
  ".js": "text/javascript",
  ".css": "text/css",
  ".svg": "image/svg+xml",
};

async function serve(folder) {
  const server = createServer(async (request, response) => {
    const path = new URL(request.url, "http://site").pathname.replace(/\/$/, "/index.html");
    const body = await readFile(join(folder, path)).catch(() => null);
    response.setHeader("content-type", contentTypes[extname(path)] ?? "text/plain");
    response.writeHead(body ? 200 : 404).end(body);
  });
  await once(server.listen(0, "127.0.0.1"), "listening");
  return server;
}

function findChromium() {
  const names = ["chromium", "chromium-browser", "google-chrome", "chrome-headless-shell"];
  const paths = process.env.PATH.split(delimiter).flatMap((dir) => names.map((n) => join(dir, n)));
  const found = process.env.CHROME || process.env.CHROME_PATH || paths.find(existsSync);
  if (!found) throw new Error("Put Chromium on PATH, or set CHROME_PATH.");
  return found;
}

// Chromium's DevTools protocol is JSON messages on two pipes, with a zero byte after each.
function connect(chromium) {
  const messages = new EventEmitter();
  let unread = "";
  chromium.stdio[4].setEncoding("utf8").on("data", (text) => {
    const parts = (unread + text).split("\0");
    unread = parts.pop();
    for (const message of parts.map((part) => JSON.parse(part))) {
      messages.emit(message.method ?? `reply ${message.id}`, message);
    }
  });

  let lastId = 0;
  async function send(method, params, sessionId) {
    const id = ++lastId;
    chromium.stdio[3].write(JSON.stringify({ id, method, params, sessionId }) + "\0");
    const [{ result, error }] = await once(messages, `reply ${id}`);
    if (error) throw new Error(`${method}: ${error.message}`);
    return result;
  }

  return { messages, send };
}

// This runs in every window's page, and gives these to the functions that a test runs there.
function addHelpers() {
  window.drawn = async () => {
    for (let frame = 0; frame < 2; frame++) await new Promise(requestAnimationFrame);
  };
  window.middleOf = (element) => {
    const { x, y, width, height } = element.getBoundingClientRect();
    return { x: x + width / 2, y: y + height / 2 };
  };

  // A row of the shelf or of the places goes by its first words. The last match is in the top dialog.
  window.controlNamed = (name) =>
    [...document.querySelectorAll("button, [role=button], label")].findLast((it) =>
      (it.ariaLabel ?? (it.querySelector("span, b") ?? it).textContent) === name);
}

// This runs in the page. A timer that's due only fires during `runUntil`, so a test sees the same
// things on a slow machine.
function holdTimers() {
  const setRealTimeout = setTimeout, clearRealTimeout = clearTimeout, due = new Map();
  window.setTimeout = (fire, delay, ...args) => {
    const id = setRealTimeout(() => due.set(id, () => fire(...args)), delay);
    return id;
  };
  window.clearTimeout = (id) => {
    clearRealTimeout(id);
    due.delete(id);
  };
  window.runUntil = async (selector) => {
    const deadline = Date.now() + 30_000;
    while (!document.querySelector(selector)) {
      if (Date.now() > deadline) throw new Error(`The page never had ${selector}`);
      const [id, fire] = due.entries().next().value ?? [];
      due.delete(id);
      fire?.();
      await drawn();
    }
  };
}

export async function openSite(folder) {
  const program = findChromium();
  const server = await serve(folder);
  const origin = `http://127.0.0.1:${server.address().port}`;
  const profile = await mkdtemp(join(tmpdir(), "box-"));

  // It only ever loads our own page, and its sandbox can't start in most containers.
  const chromium = spawn(
    program,
    [
      "--headless", "--no-sandbox", "--disable-gpu", "--disable-dev-shm-usage",
      "--disable-background-networking", "--remote-debugging-pipe", `--user-data-dir=${profile}`,
    ],
    { stdio: ["ignore", "ignore", "ignore", "pipe", "pipe"], timeout: 300_000 },
  );
  const ended = once(chromium, "close").finally(() => server.close());
  const { messages, send } = connect(chromium);

  async function attach(newWindow) {
    const { targetId } = await send("Target.createTarget", { url: "about:blank", newWindow });
    const { sessionId } = await send("Target.attachToTarget", { targetId, flatten: true });
    const tell = (method, params = {}) => send(method, params, sessionId);
    await tell("Page.enable");
    await tell("Page.addScriptToEvaluateOnNewDocument", { source: `(${addHelpers})()` });

    // Calls a function in the page, so it can use nothing here but its arguments.
    async function run(action, ...args) {
      const { result, exceptionDetails } = await tell("Runtime.evaluate", {
        expression: `(${action})(...${JSON.stringify(args)})`,
        awaitPromise: true,
        returnByValue: true,
      });
      if (exceptionDetails) throw new Error(result.description);
      return result.value;
    }

    const goTo = (url) =>
      Promise.all([once(messages, "Page.loadEventFired"), tell("Page.navigate", { url })]);

    // Presses each of these controls in turn, as a key or a screen reader would.
    async function press(...names) {
      for (const name of names) {
        await run((it) => {
          controlNamed(it).dispatchEvent(new PointerEvent("click", { bubbles: true }));
          return drawn();
        }, name);
      }
    }

    const textOf = (selector) => run((it) => document.querySelector(it)?.textContent, selector);

    return { tell, run, goTo, press, textOf };
  }

  const { tell, run, goTo, press, textOf } = await attach();
  await tell("Page.addScriptToEvaluateOnNewDocument", { source: `(${holdTimers})()` });

  // Another window of the same browser, in which time passes as usual.
  async function openWindow() {
    const other = await attach(true);
    return { ...other, visit: (query) => other.goTo(origin + query) };
  }

  const runUntil = (selector) => run((it) => window.runUntil(it), selector);

  // `type` is "Pressed", "Moved" or "Released". `held` is the buttons that are down afterward, with
  // 1 for the left and 4 for the middle. The page is told that it happened at `time`.
  const mouse = (type, { x, y }, button, held, time = Date.now()) =>
    tell("Input.dispatchMouseEvent", {
      type: `mouse${type}`, x, y, button, buttons: held, clickCount: type === "Moved" ? 0 : 1,
      timestamp: time / 1000,
    });

  // `type` is "Pressed" or "Released".
  const pen = (type, { x, y }) =>
    tell("Input.dispatchMouseEvent", {
      type: `mouse${type}`, x, y, button: "left", clickCount: 1, pointerType: "pen",
    });

  // `type` is "Start", "Move" or "End".
  const finger = (type, { x, y }, time = Date.now()) =>
    tell("Input.dispatchTouchEvent", {
      type: `touch${type}`, touchPoints: type === "End" ? [] : [{ x, y }], timestamp: time / 1000,
    });

  const resize = (width, height, mobile = false) =>
    tell("Emulation.setDeviceMetricsOverride", { width, height, deviceScaleFactor: 1, mobile });

  // Loads the page as on a first visit, unless fewer kinds of storage are `lost`.
  async function visit({
    width = 1280, height = 800, motion = "no-preference", lost = "local_storage,indexeddb",
    query = "", hasTouch = false,
  } = {}) {
    await goTo("about:blank");
    await resize(width, height, hasTouch);
    await tell("Emulation.setTouchEmulationEnabled", { enabled: hasTouch });
    if (lost) await tell("Storage.clearDataForOrigin", { origin, storageTypes: lost });
    await tell("Emulation.setEmulatedMedia", {
      features: [{ name: "prefers-reduced-motion", value: motion }],
    });
    await goTo(origin + query);
    await tell("Animation.setPlaybackRate", { playbackRate: 0 });
    await runUntil(".box");
  }

  // The red, green and blue that the screen has at each point.
  async function colorsAt(points) {
    const { data } = await tell("Page.captureScreenshot", { optimizeForSpeed: true });
    return run(async (png, pixels) => {
      const bytes = Uint8Array.from(atob(png), (letter) => letter.charCodeAt(0));
      const picture = await createImageBitmap(new Blob([bytes]));
      const canvas = new OffscreenCanvas(picture.width, picture.height).getContext("2d");
      canvas.drawImage(picture, 0, 0);
      return pixels.map(({ x, y }) => [...canvas.getImageData(x, y, 1, 1).data.slice(0, 3)]);
    }, data, points);
  }

  // What a screen reader is told of the control with this name, after the name itself.
  async function descriptionOf(label) {
    const { nodes } = await tell("Accessibility.getFullAXTree");
    return nodes.find((node) => node.name?.value === label).description?.value ?? "";
  }

  async function close() {
    send("Browser.close");
    await ended;
    await rm(profile, { recursive: true, force: true, maxRetries: 10 });
  }

  return {
    visit, resize, run, runUntil, press, textOf, mouse, pen, finger, colorsAt, descriptionOf,
    openWindow, close,
  };
}
