#!/usr/bin/env node
// Kills a real Chromium two seconds after each kind of change, and looks at what it opens with.
import { spawn, spawnSync } from "node:child_process";
import { once } from "node:events";
import { mkdtempSync, readFileSync, rmSync, writeFileSync } from "node:fs";
import { createServer } from "node:http";
import { tmpdir } from "node:os";
import { extname, join } from "node:path";
import { setTimeout as sleep } from "node:timers/promises";

const { CHROME, CHROME_PATH, SITE, SKIP_FILE } = process.env;
const chromium = [CHROME, CHROME_PATH, "chromium", "chromium-browser", "google-chrome"]
  .find((name) => name && spawnSync(name, ["--version"]).status === 0);
if (!chromium) {
  writeFileSync(SKIP_FILE, "there's no Chromium to kill");
  process.exit(0);
}

const types = {
  ".html": "text/html",
  ".js": "text/javascript",
  ".css": "text/css",
  ".wasm": "application/wasm",
  ".svg": "image/svg+xml",
};
const server = createServer((request, response) => {
  const path = request.url === "/" ? "/index.html" : request.url;
  try {
    const body = readFileSync(join(SITE, path));
    response.writeHead(200, { "content-type": types[extname(path)] ?? "text/plain" }).end(body);
  } catch {
    response.writeHead(404).end();
  }
}).listen(0, "127.0.0.1");
await once(server, "listening");
const url = `http://127.0.0.1:${server.address().port}/`;

const profile = mkdtempSync(join(tmpdir(), "pumpkin-crash-"));
let browser, send;

async function open() {
  browser = spawn(chromium, [
    "--headless",
    "--remote-debugging-pipe",
    "--disable-background-networking",
    "--window-size=1200,900",
    `--user-data-dir=${profile}`,
    // Chromium won't start as root with its sandbox on.
    ...(process.getuid() === 0 ? ["--no-sandbox"] : []),
  ], { detached: true, stdio: ["ignore", "ignore", "ignore", "pipe", "pipe"] });

  const waiting = new Map();
  let unread = "", lastId = 0, sessionId;
  browser.stdio[4].on("error", () => {}).on("data", (data) => {
    const messages = (unread + data).split("\0");
    unread = messages.pop();
    for (const message of messages.map((text) => JSON.parse(text))) {
      waiting.get(message.id)?.(message.result);
    }
  });
  send = (method, params) => new Promise((resolve, reject) => {
    waiting.set(++lastId, resolve);
    setTimeout(() => reject(new Error(`Chromium didn't answer ${method}`)), 60_000).unref();
    browser.stdio[3].write(JSON.stringify({ id: lastId, method, params, sessionId }) + "\0");
  });

  const { targetId } = await send("Target.createTarget", { url: "about:blank" });
  ({ sessionId } = await send("Target.attachToTarget", { targetId, flatten: true }));
  await send("Page.navigate", { url });
  await expect("the page opens", () => document.querySelector(".portrait.taken") !== null, true);
}

async function quit() {
  send("Browser.close").catch(() => {});
  await once(browser, "exit", { signal: AbortSignal.timeout(60_000) });
}

async function kill() {
  if (browser.exitCode !== null || browser.signalCode !== null) return;
  process.kill(-browser.pid, "SIGKILL");
  await once(browser, "exit");
}

async function crashAndOpen() {
  await sleep(2000);
  await kill();
  await open();
}

async function inPage(run, ...args) {
  const expression = `(${run})(...${JSON.stringify(args)})`;
  return (await send("Runtime.evaluate", { expression, returnByValue: true }))?.result.value;
}

async function expect(what, run, wanted, ...args) {
  let seen;
  for (const deadline = Date.now() + 20_000; Date.now() < deadline; await sleep(100)) {
    seen = JSON.stringify(await inPage(run, ...args));
    if (seen === JSON.stringify(wanted)) return;
  }
  throw new Error(`${what}: wanted ${JSON.stringify(wanted)}, but saw ${seen}`);
}

// Places are in the pumpkin's own pixels. These are the middles of the holes that the test makes.
const holes = {
  left: [150, 300],
  middle: [315, 165],
  right: [480, 300],
  howl: [370, 340],
  november: [190, 400],
};

function box([x, y]) {
  return [[-25, -30], [-25, 30], [25, 30], [25, -30], [-25, -30]]
    .map(([across, down]) => ({ x: x + across, y: y + down }));
}

function expectFace(what, open, canUndo) {
  return expect(what, (holes) => {
    const canvas = document.querySelector("#lantern"), scale = canvas.width / 840;
    const open = Object.keys(holes).filter((name) => {
      const [x, y] = holes[name];
      const pen = canvas.getContext("2d");
      const [r, g, b] = pen.getImageData((x + 105) * scale, (y + 92) * scale, 1, 1).data;
      return r > 230 && g > 170 && b < 160;
    });
    const undo = [...document.querySelectorAll("button")].find((it) => it.innerText === "Undo");
    return { open, canUndo: !undo.disabled };
  }, { open, canUndo }, holes);
}

async function cut(points) {
  const stage = await inPage(() => document.querySelector(".stage").getBoundingClientRect().toJSON());
  const mouse = (type, { x, y }) => send("Input.dispatchMouseEvent", {
    type,
    x: stage.x + (x + 105) * stage.width / 840,
    y: stage.y + (y + 92) * stage.width / 840,
    button: "left",
    clickCount: 1,
  });
  await mouse("mousePressed", points[0]);
  for (const point of points.slice(1)) await mouse("mouseMoved", point);
  await mouse("mouseReleased", points.at(-1));
}

function click(label) {
  return inPage((label) => {
    [...document.querySelectorAll("button")].find((it) => it.innerText.trim() === label).click();
  }, label);
}

async function carveOn(day) {
  await inPage((day) => {
    const slider = document.querySelector("input[type=range]");
    slider.value = day;
    slider.dispatchEvent(new Event("input", { bubbles: true }));
  }, day);
  await click("Carve");
}

try {
  // This is how the first version of the page saved a face.
  const corners = box(holes.left);
  const cuts = corners.slice(1).map((to, i) => ({ from: corners[i], to }));
  await open();
  await inPage((text) => localStorage.setItem("face", text), JSON.stringify({ cuts }));
  await quit();
  await open();
  await expectFace("an older page's face", ["left"], false);

  await cut(box(holes.right));
  await crashAndOpen();
  await expectFace("the first stroke", ["left", "right"], true);

  // Quitting writes everything out, so the next crash leaves an older face where there was none.
  await quit();
  await open();
  await cut(box(holes.middle));
  await click("Howl");
  await crashAndOpen();
  await expectFace("a stencil", ["howl"], true);

  await click("Undo");
  await crashAndOpen();
  await expectFace("Undo, back to the second stroke", ["left", "middle", "right"], true);

  await carveOn(3);
  await cut(box(holes.november));
  await crashAndOpen();
  await expectFace("Halloween, after a stroke in November", ["left", "middle", "right"], true);
  await carveOn(3);
  await expectFace("that stroke's day", ["left", "middle", "right", "november"], true);
} finally {
  await kill();
  server.close();
  rmSync(profile, { recursive: true, force: true, maxRetries: 5 });
}
