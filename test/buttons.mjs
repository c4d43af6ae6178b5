#!/usr/bin/env node
// Drags with the right mouse button, which a page test can only click.
import { cleanUp, click, cut, expect, open, send } from "./chromium.mjs";

function savedSteps() {
  const key = Object.keys(localStorage).find((it) => it.endsWith("/history"));
  return JSON.parse(localStorage[key]).steps;
}

try {
  await open();
  await send("Emulation.setDeviceMetricsOverride", {
    width: 1264, height: 900, deviceScaleFactor: 1, mobile: false,
  });
  await click("Blank");
  await cut([{ x: 200, y: 200 }, { x: 300, y: 200 }], "right");

  // Once this stroke has been saved, the page has heard all of the drag before it.
  const [from, to] = [{ x: 200, y: 300 }, { x: 300, y: 300 }];
  await cut([from, to], "left");
  const wanted = [{ new_pumpkin: [] }, { stroke: [{ from, to }] }];
  await expect("only the left button cuts", savedSteps, wanted);
} finally {
  await cleanUp();
}
