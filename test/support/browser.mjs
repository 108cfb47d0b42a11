// Opens the built site in Chromium, for what a page test can't do: force colors, and read pixels.
import { spawn, spawnSync } from "node:child_process";
import { once } from "node:events";
import { mkdtempSync, readFile, rmSync, writeFileSync } from "node:fs";
import { createServer } from "node:http";
import { tmpdir } from "node:os";
import { join } from "node:path";
import { inflateSync } from "node:zlib";

const { SITE, SKIP_FILE, CHROME, CHROME_PATH } = process.env;

// At twice the size, even a thin stroke has pixels of its full color.
export const scale = 2;

// Calls `use` with a tab, and then stops the browser and the server.
export async function withTab(use) {
  const program = [CHROME, CHROME_PATH, "chromium", "chromium-browser", "google-chrome"]
    .find(name => name && spawnSync(name, ["--version"]).status === 0);
  if (!program) return writeFileSync(SKIP_FILE, "Chromium wasn't found.");

  const server = createServer(serve).listen(0, "127.0.0.1");
  const profile = mkdtempSync(join(tmpdir(), "isolate-"));
  const flags = ["--headless", "--no-sandbox", "--remote-debugging-pipe", `--user-data-dir=${profile}`];
  const browser = spawn(program, flags, { stdio: ["ignore", "ignore", "ignore", "pipe", "pipe"], timeout: 300_000 });
  const closed = once(browser, "close");
  const send = connect(browser);
  try {
    const { targetId } = await send("Target.createTarget", { url: "about:blank" });
    const { sessionId } = await send("Target.attachToTarget", { targetId, flatten: true });
    const address = `http://127.0.0.1:${server.address().port}/`;
    await use(tabOf((method, params) => send(method, params, sessionId), address));
  } finally {
    server.close();
    send("Browser.close").catch(() => {});
    await closed;
    rmSync(profile, { recursive: true, force: true, maxRetries: 5 });
  }
}

function serve(request, response) {
  const path = request.url === "/" ? "index.html" : request.url;
  readFile(join(SITE, path), (error, bytes) => {
    const type = path.endsWith(".js") ? "text/javascript" : "text/html";
    response.writeHead(error ? 404 : 200, { "content-type": type }).end(bytes);
  });
}

// Returns a function that makes one call of the DevTools protocol.
function connect(browser) {
  const waiting = new Map();
  let unread = "", lastId = 0;
  browser.stdio[4].setEncoding("utf8").on("data", chunk => {
    const messages = (unread + chunk).split("\0");
    unread = messages.pop();
    for (const message of messages.map(text => JSON.parse(text))) waiting.get(message.id)?.(message);
  });
  browser.on("close", () => waiting.forEach(answer => answer({ error: { message: "Chromium stopped" } })));

  return (method, params = {}, sessionId) => new Promise((resolve, reject) => {
    waiting.set(++lastId, ({ error, result }) => error ? reject(new Error(error.message)) : resolve(result));
    browser.stdio[3].write(JSON.stringify({ id: lastId, method, params, sessionId }) + "\0");
  });
}

function tabOf(send, address) {
  // Calls a function in the page.
  async function call(code, ...values) {
    const expression = `(${code})(...${JSON.stringify(values)})`;
    const reply = await send("Runtime.evaluate", { expression, awaitPromise: true, returnByValue: true });
    if (reply.exceptionDetails) throw new Error(reply.exceptionDetails.exception.description);
    return reply.result.value;
  }

  async function waitFor(selector) {
    for (let tries = 0; tries < 400; tries++) {
      if (await call(it => document.querySelector(it) !== null, selector)) return;
      await new Promise(resolve => setTimeout(resolve, 50));
    }

    throw new Error(`${selector} never appeared`);
  }

  async function open(drill, media) {
    const features = Object.entries(media).map(([name, value]) => ({ name, value }));
    await send("Emulation.setEmulatedMedia", { features });
    await send("Emulation.setDeviceMetricsOverride", { width: 1300, height: 950, deviceScaleFactor: scale, mobile: false });
    await send("Page.enable");
    const source = `localStorage.setItem("drill", ${JSON.stringify(JSON.stringify(drill))})`;
    const { identifier } = await send("Page.addScriptToEvaluateOnNewDocument", { source });
    await call(() => document.body.replaceChildren());
    await send("Page.navigate", { url: address });
    await waitFor(".formula");
    await send("Page.removeScriptToEvaluateOnNewDocument", { identifier });
  }

  async function screenshot() {
    const { data } = await send("Page.captureScreenshot", { optimizeForSpeed: true });
    return Buffer.from(data, "base64");
  }

  return { call, waitFor, open, screenshot };
}

// Returns a function from a pixel's position in a screenshot to its relative luminance.
export function luminanceIn(png) {
  const width = png.readUInt32BE(16), channels = png[25] === 6 ? 4 : 3, chunks = [];
  for (let at = 8; at < png.length; at += png.readUInt32BE(at) + 12) {
    if (png.toString("latin1", at + 4, at + 8) !== "IDAT") continue;
    chunks.push(png.subarray(at + 8, at + 8 + png.readUInt32BE(at)));
  }

  // Each row starts with a byte that says which neighbors its values were predicted from.
  const bytes = inflateSync(Buffer.concat(chunks)), stride = width * channels + 1;
  for (let row = 0; row < bytes.length; row += stride) {
    for (let at = row + 1; at < row + stride; at++) {
      const hasLeft = at - row > channels, left = hasLeft ? bytes[at - channels] : 0;
      const up = row > 0 ? bytes[at - stride] : 0;
      const corner = hasLeft && row > 0 ? bytes[at - stride - channels] : 0;
      bytes[at] += predicted(bytes[row], left, up, corner);
    }
  }

  const linear = value => value <= 10 ? value / 3294.6 : ((value / 255 + 0.055) / 1.055) ** 2.4;
  return (x, y) => {
    const at = y * stride + 1 + x * channels;
    return 0.2126 * linear(bytes[at]) + 0.7152 * linear(bytes[at + 1]) + 0.0722 * linear(bytes[at + 2]);
  };
}

function predicted(filter, left, up, corner) {
  if (filter === 0) return 0;
  if (filter === 1) return left;
  if (filter === 2) return up;
  if (filter === 3) return (left + up) >> 1;
  const toLeft = Math.abs(up - corner), toUp = Math.abs(left - corner);
  const toCorner = Math.abs(left + up - 2 * corner);
  return toLeft <= toUp && toLeft <= toCorner ? left : toUp <= toCorner ? up : corner;
}
