#!/usr/bin/env node
// Drags the knife over a page that's too busy to keep up. The moves are sent by the clock, as a
// hand's are, and have to leave the very cuts that they do when the page takes each one in turn.
import { setTimeout as sleep } from "node:timers/promises";
import { carveOn, cleanUp, click, expect, inPage, locator, mouse, open, send } from "./chromium.mjs";

// The cuts of the latest step, or null if that's not a stroke.
function lastStroke() {
  const key = Object.keys(localStorage).find((it) => it.endsWith("/history"));
  return JSON.parse(localStorage[key]).steps.at(-1).stroke ?? null;
}

async function startOn(day) {
  await click("Blank");
  await expect("a new pumpkin", lastStroke, null);
  await carveOn(day);
}

async function drag(points, pause) {
  const positions = points.map(await locator());
  const sent = [mouse("mousePressed", positions[0])];
  for (const position of positions.slice(1)) {
    await pause(sent.at(-1));
    sent.push(mouse("mouseMoved", position));
  }
  await Promise.all([...sent, mouse("mouseReleased", positions.at(-1))]);
}

async function cutPatiently(day, points) {
  await startOn(day);
  await drag(points, (taken) => taken);
  await expect("a patient stroke is saved", `() => (${lastStroke})() !== null`, true);
  return inPage(lastStroke);
}

async function checkV() {
  const v = Array.from({ length: 41 }, (_, i) => ({
    x: 270 + 2.25 * i,
    y: 400 - 4 * Math.abs(i - 20),
  }));
  const wanted = await cutPatiently(30, v);
  await startOn(30);
  await sleep(700);
  await drag(v, () => sleep(8));
  await expect("a V, while the picture is on its way to the date", lastStroke, wanted);
}

async function checkRing() {
  const ring = Array.from({ length: 61 }, (_, i) => ({
    x: 315 + 70 * Math.sin(2 * Math.PI * i / 60),
    y: 340 - 70 * Math.cos(2 * Math.PI * i / 60),
  }));
  const wanted = await cutPatiently(30, ring);
  await send("Emulation.setCPUThrottlingRate", { rate: 4 });
  await startOn(30);
  await sleep(3500);
  await drag(ring, () => sleep(16));
  await send("Emulation.setCPUThrottlingRate", { rate: 1 });
  await expect("a ring, with the processor slowed four times", lastStroke, wanted);
}

try {
  await open();
  await send("Emulation.setDeviceMetricsOverride", {
    width: 1264, height: 900, deviceScaleFactor: 1, mobile: false,
  });
  await checkV();
  await checkRing();
} finally {
  await cleanUp();
}
