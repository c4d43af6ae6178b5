#!/usr/bin/env node
// Drags the knife over a page that's too busy to keep up. The moves are sent by the clock, as a
// hand's are, and have to leave the very cuts that they do when the page takes each one in turn.
import { setTimeout as sleep } from "node:timers/promises";
import {
  carveOn, cleanUp, click, expect, inPage, locator, mouse, open, send,
} from "./chromium.mjs";

// The cuts of the latest step, or null if that's not a stroke.
function lastStroke() {
  const key = Object.keys(localStorage).find((it) => it.endsWith("/history"));
  return JSON.parse(localStorage[key]).steps.at(-1).stroke ?? null;
}

async function startOn(day) {
  await click("Blank");
  await expect("a new pumpkin", lastStroke, null);
  await carveOn(day);
}

function finger(type, position) {
  const types = { mousePressed: "touchStart", mouseMoved: "touchMove", mouseReleased: "touchEnd" };
  const touchPoints = type === "mouseReleased" ? [] : [position];
  return send("Input.dispatchTouchEvent", { type: types[type], touchPoints });
}

// `pause` is given the step's number, and a promise that the page has taken the one before.
async function drag(points, pause, pointer = mouse) {
  const positions = points.map(await locator());
  const steps = positions.map((it, i) => [i === 0 ? "mousePressed" : "mouseMoved", it]);
  const sent = [];
  for (const [i, step] of [...steps, ["mouseReleased", positions.at(-1)]].entries()) {
    await pause(i, sent.at(-1));
    sent.push(pointer(...step));
  }
  await Promise.all(sent);
}

async function cutPatiently(day, points, pointer) {
  await startOn(day);
  await drag(points, (_, taken) => taken, pointer);
  await expect("a patient stroke is saved", `() => (${lastStroke})() !== null`, true);
  return inPage(lastStroke);
}

async function checkV() {
  const v = Array.from({ length: 41 }, (_, i) => ({
    x: 270 + 2.25 * i,
    y: 400 - 4 * Math.abs(i - 20),
  }));
  const wanted = await cutPatiently(30, v);
  await startOn(30);
  await sleep(700);
  await drag(v, () => sleep(8));
  await expect("a V, while the picture is on its way to the date", lastStroke, wanted);
}

async function checkRing() {
  const ring = Array.from({ length: 61 }, (_, i) => ({
    x: 315 + 70 * Math.sin(2 * Math.PI * i / 60),
    y: 340 - 70 * Math.cos(2 * Math.PI * i / 60),
  }));
  const wanted = await cutPatiently(30, ring);
  await send("Emulation.setCPUThrottlingRate", { rate: 4 });
  await startOn(30);
  await sleep(3500);
  await drag(ring, () => sleep(16));
  await send("Emulation.setCPUThrottlingRate", { rate: 1 });
  await expect("a ring, with the processor slowed four times", lastStroke, wanted);
}

let seed = 1;

function random() {
  seed = seed * 48271 % 2147483647;
  return seed / 2147483647;
}

function stall(milliseconds) {
  for (const end = Date.now() + milliseconds; Date.now() < end;);
}

// Whatever holds the page up, and whenever in the stroke that begins.
async function checkStall(pointer, day, stalledStep) {
  let place = { x: 315, y: 320 };
  const scrawl = Array.from({ length: 24 }, () => {
    place = { x: place.x + 30 * (random() - 0.5), y: place.y + 30 * (random() - 0.5) };
    return place;
  });
  const wanted = await cutPatiently(day, scrawl, pointer);
  await startOn(day);
  await drag(scrawl, (step) => {
    if (step === stalledStep) inPage(stall, 250);
    return sleep(8);
  }, pointer);
  const what = `a ${pointer.name} on day ${day}, held up at step ${stalledStep}`;
  await expect(what, lastStroke, wanted);
}

async function checkPlainBrowser() {
  await inPage(() => { delete PointerEvent.prototype.getCoalescedEvents; });
  const [start, corner, end] = [{ x: 270, y: 320 }, { x: 315, y: 400 }, { x: 360, y: 320 }];
  const position = await locator();
  await startOn(0);
  await mouse("mousePressed", position(start));
  await mouse("mouseMoved", position(corner));
  await mouse("mouseReleased", position(end));
  const wanted = [{ from: start, to: corner }, { from: corner, to: end }];
  await expect("a browser that lists no moves, and a release on the move", lastStroke, wanted);
}

try {
  await open();
  await send("Emulation.setDeviceMetricsOverride", {
    width: 1264, height: 900, deviceScaleFactor: 1, mobile: false,
  });
  for (const pointer of [mouse, finger]) {
    for (const [day, step] of [[0, 0], [0, 12], [3, 1], [3, 20]]) {
      await checkStall(pointer, day, step);
    }
  }
  await checkV();
  await checkRing();
  await checkPlainBrowser();
} finally {
  await cleanUp();
}
