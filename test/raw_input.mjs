#!/usr/bin/env node
// Gives the built page the input that a page test can't, such as a pointer outside the window or a
// pinch that lasts. It drives Chromium by its DevTools protocol. Columns and rows are counted from 1.
import assert from "node:assert/strict";
import { spawn } from "node:child_process";
import { once } from "node:events";
import { mkdtempSync, readFileSync, rmSync } from "node:fs";
import { createServer } from "node:http";
import { tmpdir } from "node:os";
import { extname, join } from "node:path";

const types = { ".html": "text/html", ".js": "text/javascript", ".css": "text/css", ".svg": "image/svg+xml" };
const server = createServer((request, response) => {
  const file = join(process.env.SITE, request.url === "/" ? "index.html" : request.url);
  try {
    response.setHeader("content-type", types[extname(file)] ?? "text/plain").end(readFileSync(file));
  } catch {
    response.writeHead(404).end();
  }
}).listen(0, "127.0.0.1");
await once(server, "listening");

// Chromium's own sandbox won't start as root. It exits when its pipe closes.
const profile = mkdtempSync(join(tmpdir(), "raw-input-"));
const chromium = spawn(
  process.env.CHROME ?? process.env.CHROME_PATH ?? "chromium",
  ["--headless", "--remote-debugging-pipe", `--user-data-dir=${profile}`, ...(process.getuid() ? [] : ["--no-sandbox"])],
  { stdio: ["ignore", "ignore", "ignore", "pipe", "pipe"] },
);
setTimeout(() => assert.fail("Chromium didn't answer in time"), 180_000).unref();

const waiting = [];
let unread = "", sessionId;
chromium.stdio[4].setEncoding("utf8").on("data", text => {
  const messages = (unread + text).split("\0");
  unread = messages.pop();
  for (const message of messages.map(JSON.parse)) waiting[message.id]?.(message);
});

async function send(method, params = {}) {
  const { result, error } = await new Promise(resolve => {
    chromium.stdio[3].write(JSON.stringify({ id: waiting.push(resolve) - 1, sessionId, method, params }) + "\0");
  });
  assert.ifError(error);
  return result;
}

async function evaluate(expression) {
  const answer = await send("Runtime.evaluate", { expression, awaitPromise: true, returnByValue: true });
  assert.ifError(answer.exceptionDetails);
  return answer.result.value;
}

const frames = () => evaluate("new Promise(done => requestAnimationFrame(() => requestAnimationFrame(done)))");
const tiles = () => evaluate("JSON.parse(localStorage.towns.match(/\"tiles\":(\\[.*?\\])/)[1])");
const mouse = (type, position) => send("Input.dispatchMouseEvent", { type, ...position, button: "left", clickCount: 1 });

const touch = (type, ...positions) =>
  send("Input.dispatchTouchEvent", { type, touchPoints: positions.map(([x, y], id) => ({ x, y, id })) });

async function square(column, row) {
  const map = await evaluate("document.querySelector('.map').getBoundingClientRect().toJSON()");
  return { x: map.x + (map.width * (column - 0.5)) / 18, y: map.y + (map.height * (row - 0.5)) / 12 };
}

// Does the steps in a new Two Banks, paused, and returns the squares that they changed.
async function changedBy({ width, height, tool, mobile = false }, steps) {
  sessionId = undefined;
  const { browserContextId } = await send("Target.createBrowserContext");
  const { targetId } = await send("Target.createTarget", { url: "about:blank", browserContextId });
  ({ sessionId } = await send("Target.attachToTarget", { targetId, flatten: true }));
  await send("Emulation.setDeviceMetricsOverride", { width, height, deviceScaleFactor: 1, mobile });
  await send("Emulation.setTouchEmulationEnabled", { enabled: mobile });
  await send("Page.navigate", { url: `http://127.0.0.1:${server.address().port}/` });

  // Next day saves the town, once the page's script has started.
  while (!(await evaluate("document.querySelector('[aria-label=\"Next day\"]')?.click(), 'towns' in localStorage"))) {}
  await evaluate(`document.querySelector('[aria-label="${tool}"]').click()`);
  await frames();

  const before = await tiles();
  await steps();
  await frames();
  return (await tiles()).flatMap((tile, i) => (tile === before[i] ? [] : [[(i % 18) + 1, Math.floor(i / 18) + 1]]));
}

try {
  // The window ends in row 7, above a cottage. The lower one ends in row 5, above Pim's bakery.
  for (const [height, cleared] of [[433, [[9, 6], [9, 7]]], [340, []]]) {
    const changed = await changedBy({ width: 911, height, tool: "Clear" }, async () => {
      const [start, end] = [await square(9, 4), await square(9, 10)];
      await mouse("mousePressed", start);
      for (let y = start.y; y < end.y; y += 6) await mouse("mouseMoved", { ...start, y });
      await mouse("mouseReleased", end);
    });
    assert.deepEqual(changed, cleared, `a drag past the window's edge changed ${JSON.stringify(changed)}`);
  }

  // Moves that come while the page is busy reach it as one.
  const corner = [[2, 3], [2, 4], [2, 5], [2, 6], [2, 7], [3, 7], [4, 7]];
  const laid = await changedBy({ width: 1280, height: 800, tool: "Lane" }, async () => {
    const [start, ...rest] = await Promise.all(corner.map(([column, row]) => square(column, row)));
    await mouse("mousePressed", start);
    const busy = evaluate("for (const end = Date.now() + 300; Date.now() < end; );");
    await Promise.all([busy, ...rest.map(position => mouse("mouseMoved", position))]);
    await mouse("mouseReleased", rest.at(-1));
  });
  assert.deepEqual(laid, corner, `a quick drag round a corner changed ${JSON.stringify(laid)}`);

  // The browser has magnified the page until there's nothing but map on the screen.
  const pinched = await changedBy({ width: 844, height: 390, tool: "Lane", mobile: true }, async () => {
    await send("Emulation.setPageScaleFactor", { pageScaleFactor: 2 });
    await evaluate("document.querySelector('.map').scrollIntoView({ block: 'center', inline: 'center' })");
    await frames();
    await touch("touchStart", [20, 100], [400, 100]);
    for (let gap = 0; gap <= 170; gap += 10) await touch("touchMove", [20 + gap, 100], [400 - gap, 100]);
    await touch("touchEnd");
    await frames();
    assert.equal(await evaluate("visualViewport.scale"), 1, "a pinch on the map left the page magnified");
  });
  assert.deepEqual(pinched, []);
} finally {
  sessionId = undefined;
  send("Browser.close");
  await once(chromium, "exit");
  server.close();
  rmSync(profile, { recursive: true, force: true, maxRetries: 10 });
}
