// Drives the built page in a real Chromium, for the scripts beside this. Places are in the
// pumpkin's own pixels.
import { spawn, spawnSync } from "node:child_process";
import { once } from "node:events";
import { mkdtempSync, readFileSync, rmSync, writeFileSync } from "node:fs";
import { createServer } from "node:http";
import { tmpdir } from "node:os";
import { extname, join } from "node:path";
import { setTimeout as sleep } from "node:timers/promises";

const { CHROME, CHROME_PATH, SITE, SKIP_FILE } = process.env;
const chromium = [CHROME, CHROME_PATH, "chromium", "chromium-browser", "google-chrome"]
  .find((name) => name && spawnSync(name, ["--version"]).status === 0);
if (!chromium) {
  writeFileSync(SKIP_FILE, "there's no Chromium to kill");
  process.exit(0);
}

const types = {
  ".html": "text/html",
  ".js": "text/javascript",
  ".css": "text/css",
  ".wasm": "application/wasm",
  ".svg": "image/svg+xml",
};
const server = createServer((request, response) => {
  const path = request.url === "/" ? "/index.html" : request.url;
  try {
    const body = readFileSync(join(SITE, path));
    response.writeHead(200, { "content-type": types[extname(path)] ?? "text/plain" }).end(body);
  } catch {
    response.writeHead(404).end();
  }
}).listen(0, "127.0.0.1");
await once(server, "listening");
const url = `http://127.0.0.1:${server.address().port}/`;

const profile = mkdtempSync(join(tmpdir(), "pumpkin-crash-"));
let browser;
export let send;

export async function open() {
  browser = spawn(chromium, [
    "--headless",
    "--remote-debugging-pipe",
    "--disable-background-networking",
    "--window-size=1200,900",
    `--user-data-dir=${profile}`,
    // Chromium won't start as root with its sandbox on.
    ...(process.getuid() === 0 ? ["--no-sandbox"] : []),
  ], { detached: true, stdio: ["ignore", "ignore", "ignore", "pipe", "pipe"] });

  const waiting = new Map();
  let unread = "", lastId = 0, sessionId;
  browser.stdio[4].on("error", () => {}).on("data", (data) => {
    const messages = (unread + data).split("\0");
    unread = messages.pop();
    for (const message of messages.map((text) => JSON.parse(text))) {
      waiting.get(message.id)?.(message.result);
    }
  });
  send = (method, params) => new Promise((resolve, reject) => {
    waiting.set(++lastId, resolve);
    setTimeout(() => reject(new Error(`Chromium didn't answer ${method}`)), 60_000).unref();
    browser.stdio[3].write(JSON.stringify({ id: lastId, method, params, sessionId }) + "\0");
  });

  const { targetId } = await send("Target.createTarget", { url: "about:blank" });
  ({ sessionId } = await send("Target.attachToTarget", { targetId, flatten: true }));
  await send("Page.navigate", { url });
  await expect("the page opens", () => document.querySelector(".portrait.taken") !== null, true);
}

export async function quit() {
  send("Browser.close").catch(() => {});
  await once(browser, "exit", { signal: AbortSignal.timeout(60_000) });
}

export async function kill() {
  if (browser.exitCode !== null || browser.signalCode !== null) return;
  process.kill(-browser.pid, "SIGKILL");
  await once(browser, "exit");
}

export async function inPage(run, ...args) {
  const expression = `(${run})(...${JSON.stringify(args)})`;
  return (await send("Runtime.evaluate", { expression, returnByValue: true }))?.result.value;
}

export async function expect(what, run, wanted, ...args) {
  let seen;
  for (const deadline = Date.now() + 20_000; Date.now() < deadline; await sleep(100)) {
    seen = JSON.stringify(await inPage(run, ...args));
    if (seen === JSON.stringify(wanted)) return;
  }
  throw new Error(`${what}: wanted ${JSON.stringify(wanted)}, but saw ${seen}`);
}

// Returns a function that gives a place's position in the window.
export async function locator() {
  const stage = await inPage(() => document.querySelector(".stage").getBoundingClientRect().toJSON());
  return ({ x, y }) => ({
    x: stage.x + (x + 105) * stage.width / 840,
    y: stage.y + (y + 92) * stage.width / 840,
  });
}

export function mouse(type, position, button = "left") {
  return send("Input.dispatchMouseEvent", { type, ...position, button, clickCount: 1 });
}

// Drags the mouse through some places, and waits for the page to take each move.
export async function cut(points, button = "left") {
  const positions = points.map(await locator());
  await mouse("mousePressed", positions[0], button);
  for (const position of positions.slice(1)) await mouse("mouseMoved", position, button);
  await mouse("mouseReleased", positions.at(-1), button);
}

export function click(label) {
  return inPage((label) => {
    [...document.querySelectorAll("button")].find((it) => it.innerText.trim() === label).click();
  }, label);
}

export async function carveOn(day) {
  await inPage((day) => {
    const slider = document.querySelector("input[type=range]");
    slider.value = day;
    slider.dispatchEvent(new Event("input", { bubbles: true }));
  }, day);
  await click("Carve");
}

export async function cleanUp() {
  await kill();
  server.close();
  rmSync(profile, { recursive: true, force: true, maxRetries: 5 });
}
