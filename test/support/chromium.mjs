// Serves the built site on the loopback address, and drives a headless Chromium over a pipe.
import { spawn } from "node:child_process";
import { once } from "node:events";
import { mkdtemp, readFile, rm } from "node:fs/promises";
import { createServer } from "node:http";
import { tmpdir } from "node:os";
import { extname, join } from "node:path";
import { setTimeout as sleep } from "node:timers/promises";

const contentTypes = { ".html": "text/html", ".js": "text/javascript", ".svg": "image/svg+xml" };

export async function serve(site) {
  const server = createServer(async (request, response) => {
    const { pathname } = new URL(request.url, "http://127.0.0.1");
    const file = join(site, pathname === "/" ? "index.html" : pathname);
    const body = await readFile(file).catch(() => undefined);
    response.setHeader("content-type", contentTypes[extname(file)] ?? "text/plain");
    response.writeHead(body ? 200 : 404).end(body);
  });
  await once(server.listen(0, "127.0.0.1").unref(), "listening");
  return `http://127.0.0.1:${server.address().port}`;
}

// `send` calls a method of the DevTools protocol, and fails if Chromium has gone.
export async function launch() {
  const profile = await mkdtemp(join(tmpdir(), "stadium-"));
  const flags = [
    "--headless",
    "--remote-debugging-pipe",
    `--user-data-dir=${profile}`,
    "--disable-background-networking",
    "--autoplay-policy=document-user-activation-required",
    "--mute-audio", // This is past where the test listens.
    ...(process.env.STET_NO_BROWSER_SANDBOX === "1" ? ["--no-sandbox"] : []),
  ];
  const program = process.env.CHROME_PATH ?? process.env.CHROME ?? "chromium";
  const child = spawn(program, flags, { stdio: ["ignore", "ignore", "ignore", "pipe", "pipe"] });
  const [, , , requests, replies] = child.stdio;
  const exited = once(child, "exit");
  const gone = exited.then(([code]) => ({ error: { message: `Chromium exited with ${code}` } }));

  const waiting = [];
  let unread = "";
  replies.setEncoding("utf8").on("data", (text) => {
    const messages = (unread + text).split("\0");
    unread = messages.pop();
    for (const reply of messages.map((message) => JSON.parse(message))) waiting[reply.id]?.(reply);
  });

  async function send(method, params = {}, sessionId = undefined) {
    requests.write(JSON.stringify({ id: waiting.length, method, params, sessionId }) + "\0");
    const reply = await Promise.race([new Promise((resolve) => waiting.push(resolve)), gone]);
    if (reply.error) throw new Error(`${method}: ${reply.error.message}`);
    return reply.result;
  }

  async function close() {
    requests.end(); // Chromium quits when its pipe closes.
    await exited;
    await rm(profile, { recursive: true, maxRetries: 10 });
  }

  return { send, close };
}

// `script` runs before the page's own code. A phone's main pointer is a finger.
export async function openTab(browser, url, script, isPhone) {
  const { targetId } = await browser.send("Target.createTarget", { url: "about:blank" });
  const { sessionId } = await browser.send("Target.attachToTarget", { targetId, flatten: true });
  const { windowId } = await browser.send("Browser.getWindowForTarget", { targetId });
  const send = (method, params) => browser.send(method, params, sessionId);
  const setWindow = (windowState) =>
    browser.send("Browser.setWindowBounds", { windowId, bounds: { windowState } });

  async function evaluate(expression) {
    const options = { expression, awaitPromise: true, returnByValue: true };
    const { result, exceptionDetails } = await send("Runtime.evaluate", options);
    if (exceptionDetails) throw new Error(`${expression}: ${result.description}`);
    return result.value;
  }

  // `across` is a share of the button's width.
  async function pointOn(label, across = 0.5) {
    const box = await evaluate(`[...document.querySelectorAll("button")]
      .filter((button) => button.textContent === "${label}")
      .map((button) => (button.scrollIntoView({ block: "nearest" }), button.getBoundingClientRect().toJSON()))[0]`);
    if (!box) throw new Error(`no button says "${label}"`);
    return { x: box.x + box.width * across, y: box.y + box.height / 2 };
  }

  async function mouseClick(point, details) {
    for (const type of ["mousePressed", "mouseReleased"]) {
      await send("Input.dispatchMouseEvent", { type, button: "left", ...details, ...point });
    }
  }

  async function fingerTap(point, { timestamp }) {
    await send("Input.dispatchTouchEvent", { type: "touchStart", touchPoints: [point], timestamp });
    await send("Input.dispatchTouchEvent", { type: "touchEnd", touchPoints: [], timestamp });
  }

  // Clicks each point in turn, or on a phone taps it. Each press bears the time that it was meant
  // for, so the page sees the same gaps on a slow machine.
  async function clickRun(points, gapMs) {
    const start = Date.now();
    for (const [index, point] of points.entries()) {
      const time = start + index * gapMs;
      await sleep(Math.max(0, time - Date.now()));
      const details = { timestamp: time / 1000, clickCount: index + 1 };
      await (isPhone ? fingerTap : mouseClick)(point, details);
    }
  }

  // The browser closes a dialog by the key's code, and not by its name.
  const sendKey = (type, key) =>
    send("Input.dispatchKeyEvent", { type, key, windowsVirtualKeyCode: key === "Escape" ? 27 : 0 });

  // A seat's `x` and `y` are shares of the stadium's width and height.
  async function pointInStadium({ x, y }) {
    const box = await evaluate(`document.getElementById("stadium").getBoundingClientRect().toJSON()`);
    return { x: box.x + box.width * x, y: box.y + box.height * y };
  }

  async function fingerDown(seat) {
    const touchPoints = [await pointInStadium(seat)];
    await send("Input.dispatchTouchEvent", { type: "touchStart", touchPoints });
  }

  // `button` is "left", "middle" or "right", and stays down until `steps` have ended.
  async function holdMouse(button, seat, steps) {
    const details = { button, clickCount: 1, ...(await pointInStadium(seat)) };
    await send("Input.dispatchMouseEvent", { type: "mousePressed", ...details });
    await steps();
    await send("Input.dispatchMouseEvent", { type: "mouseReleased", ...details });
  }

  // `theme` is "light" or "dark", or null for no forced colors.
  function forceColors(theme) {
    const features = [
      { name: "forced-colors", value: theme ? "active" : "none" },
      { name: "prefers-color-scheme", value: theme ?? "" },
    ];
    return send("Emulation.setEmulatedMedia", { features });
  }

  await setWindow("normal");
  await send("Emulation.setTouchEmulationEnabled", { enabled: isPhone });
  await send("Page.enable");
  await send("Page.addScriptToEvaluateOnNewDocument", { source: script });
  await send("Page.navigate", { url });
  return {
    evaluate,
    pointOn,
    pointInStadium,
    click: async (label) => mouseClick(await pointOn(label), { clickCount: 1 }),
    clickRun,
    forceColors,
    holdMouse,
    fingerDown,
    fingerUp: () => send("Input.dispatchTouchEvent", { type: "touchEnd", touchPoints: [] }),
    keyDown: (key) => sendKey("keyDown", key),
    keyUp: (key) => sendKey("keyUp", key),
    resize: (width, height) =>
      send("Emulation.setDeviceMetricsOverride", { width, height, deviceScaleFactor: 1, mobile: isPhone }),
    hide: () => setWindow("minimized"),
    show: () => setWindow("normal"),
    close: () => browser.send("Target.closeTarget", { targetId }),
  };
}
