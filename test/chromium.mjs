// Serves the built page and drives Chromium, for the scripts that see what a page test can't.
import assert from "node:assert/strict";
import { spawn } from "node:child_process";
import { once } from "node:events";
import { mkdtemp, readFile, rm } from "node:fs/promises";
import { createServer } from "node:http";
import { tmpdir } from "node:os";
import { extname, join } from "node:path";

const types = { ".html": "text/html", ".css": "text/css", ".js": "text/javascript" };
const server = createServer(async (request, response) => {
  const file = join(process.env.SITE, request.url === "/" ? "index.html" : request.url);
  const body = await readFile(file).catch(() => null);
  response.writeHead(body ? 200 : 404, { "content-type": types[extname(file)] ?? "" }).end(body);
}).listen(0, "127.0.0.1");
await once(server, "listening");
const url = `http://127.0.0.1:${server.address().port}/`;

const profile = await mkdtemp(join(tmpdir(), "chromium-"));

// Repainting only part of a picture would smooth its edges differently each time.
const flags = ["--headless", "--no-sandbox", "--disable-partial-raster", "--remote-debugging-pipe"];
const chromium = spawn(
  process.env.CHROME_PATH ?? "chromium",
  [...flags, `--user-data-dir=${profile}`],
  { stdio: ["ignore", "ignore", "ignore", "pipe", "pipe"], timeout: 240_000 },
);

// Each message of the DevTools protocol ends with a zero byte.
const waiting = new Map();
let lastId = 0, unread = "", sessionId;
chromium.stdio[4].setEncoding("utf8").on("data", text => {
  const messages = (unread + text).split("\0");
  unread = messages.pop();
  for (const message of messages.map(JSON.parse)) waiting.get(message.id ?? message.method)?.(message);
});
chromium.on("exit", () => waiting.forEach(reply => reply({ error: "Chromium stopped" })));

async function next(key) {
  const message = await new Promise(reply => waiting.set(key, reply));
  assert.ifError(message.error ?? message.result?.exceptionDetails?.exception.description);
  return message.result;
}

export function send(method, params = {}) {
  chromium.stdio[3].write(JSON.stringify({ id: ++lastId, sessionId, method, params }) + "\0");
  return next(lastId);
}

export async function inPage(run, ...values) {
  const expression = `(${run})(...${JSON.stringify(values)})`;
  const { result } = await send("Runtime.evaluate", { expression, awaitPromise: true, returnByValue: true });
  return result.value;
}

function visit() {
  return Promise.all([next("Page.loadEventFired"), send("Page.navigate", { url })]);
}

export function resize(width, height, deviceScaleFactor = 1) {
  return send("Emulation.setDeviceMetricsOverride", { width, height, deviceScaleFactor, mobile: false });
}

// Each step is at a pixel of the window.
const mouseStep = type => ({ x, y }, options) =>
  send("Input.dispatchMouseEvent", { type, x, y, button: "left", ...options });
export const mouse = {
  press: mouseStep("mousePressed"),
  move: mouseStep("mouseMoved"),
  release: mouseStep("mouseReleased"),
};

export async function takePicture(options) {
  return (await send("Page.captureScreenshot", options)).data;
}

// Calls `read` in the page, which can decode a PNG, with an ImageData for each picture.
export function readPictures(pictures, read, ...values) {
  async function decode(base64) {
    const bytes = Uint8Array.from(atob(base64), letter => letter.charCodeAt(0));
    const bitmap = await createImageBitmap(new Blob([bytes]));
    const pen = new OffscreenCanvas(bitmap.width, bitmap.height).getContext("2d");
    pen.drawImage(bitmap, 0, 0);
    return pen.getImageData(0, 0, bitmap.width, bitmap.height);
  }
  const run = `async (pictures, ...values) => (${read})(await Promise.all(pictures.map(${decode})), ...values)`;
  return inPage(run, pictures, ...values);
}

// Goes to the last of these nights. Each slide is a magnet's number, and where it goes.
export async function load(week, showing = "ordinary") {
  const nights = week.map(slides => slides.map(([magnet, x, y]) => ({ magnet, to: { x, y } })));
  const play = { tonight: nights.pop(), nights, is_morning: false };
  const save = showing === "ordinary" ? { ...play, scrapbook: [] } : { showing, later_weeks: [[showing, play]] };
  await inPage(text => localStorage.setItem("refrigerator-door", text), JSON.stringify(save));
  await visit();
  await inPage(async () => {
    while (!document.querySelector(".night-door")) await new Promise(requestAnimationFrame);
  });
  const heading = await inPage(() => document.querySelector(".twist").textContent);
  assert.equal(heading.startsWith("Week 1"), showing === "ordinary");
}

// Opens the page in a window of this size, runs the checks, and then stops Chromium and the server.
export async function withPage(width, height, check) {
  try {
    const { targetId } = await send("Target.createTarget", { url: "about:blank" });
    ({ sessionId } = await send("Target.attachToTarget", { targetId, flatten: true }));
    await send("Page.enable");
    await resize(width, height);
    await visit();
    await check();
  } finally {
    server.close();
    if (chromium.kill()) await once(chromium, "exit");
    await rm(profile, { recursive: true, maxRetries: 5 });
  }
}
