#!/usr/bin/env node
// Kills a real Chromium two seconds after each kind of change, and looks at what it opens with.
import { setTimeout as sleep } from "node:timers/promises";
import { carveOn, cleanUp, click, cut, expect, inPage, kill, open, quit } from "./chromium.mjs";

async function crashAndOpen() {
  await sleep(2000);
  await kill();
  await open();
}

// Places are in the pumpkin's own pixels. These are the middles of the holes that the test makes.
const holes = {
  left: [150, 300],
  middle: [315, 165],
  right: [480, 300],
  howl: [370, 340],
  november: [190, 400],
};

function box([x, y]) {
  return [[-25, -30], [-25, 30], [25, 30], [25, -30], [-25, -30]]
    .map(([across, down]) => ({ x: x + across, y: y + down }));
}

function expectFace(what, open, canUndo) {
  return expect(what, (holes) => {
    const canvas = document.querySelector("#lantern"), scale = canvas.width / 840;
    const open = Object.keys(holes).filter((name) => {
      const [x, y] = holes[name];
      const pen = canvas.getContext("2d");
      const [r, g, b] = pen.getImageData((x + 105) * scale, (y + 92) * scale, 1, 1).data;
      return r > 230 && g > 170 && b < 160;
    });
    const undo = [...document.querySelectorAll("button")].find((it) => it.innerText === "Undo");
    return { open, canUndo: !undo.disabled };
  }, { open, canUndo }, holes);
}

try {
  // This is how the first version of the page saved a face.
  const corners = box(holes.left);
  const cuts = corners.slice(1).map((to, i) => ({ from: corners[i], to }));
  await open();
  await inPage((text) => localStorage.setItem("face", text), JSON.stringify({ cuts }));
  await quit();
  await open();
  await expectFace("an older page's face", ["left"], false);

  await cut(box(holes.right));
  await crashAndOpen();
  await expectFace("the first stroke", ["left", "right"], true);

  // Quitting writes everything out, so the next crash leaves an older face where there was none.
  await quit();
  await open();
  await cut(box(holes.middle));
  await click("Howl");
  await crashAndOpen();
  await expectFace("a stencil", ["howl"], true);

  await click("Undo");
  await crashAndOpen();
  await expectFace("Undo, back to the second stroke", ["left", "middle", "right"], true);

  await carveOn(3);
  await cut(box(holes.november));
  await crashAndOpen();
  await expectFace("Halloween, after a stroke in November", ["left", "middle", "right"], true);
  await carveOn(3);
  await expectFace("that stroke's day", ["left", "middle", "right", "november"], true);
} finally {
  await cleanUp();
}
