#!/usr/bin/env node
// Once the browser has restarted its graphics, the room is drawn as if nothing had happened.
import assert from "node:assert/strict";
import { withChromium } from "./support/chromium.mjs";
import { Player } from "./support/player.mjs";

// These put the canvases on a GPU that's drawn in software, so that there's one to lose.
const gpuFlags = [
  "--enable-gpu", "--use-gl=angle", "--use-angle=swiftshader", "--enable-unsafe-swiftshader",
  "--ignore-gpu-blocklist", "--enable-gpu-rasterization",
];

// Runs in the page.
function countRestorations() {
  window.restorations = 0;
  addEventListener("contextrestored", () => window.restorations++, { capture: true });
}

// Returns the picture after each of the two pauses, and after the moves that follow it.
async function play(browser, pause) {
  const player = await Player.open(browser, { width: 800, height: 460, preludes: [countRestorations] });
  const pictures = [];
  await player.chooseErrand("The Trampled Mushrooms");
  await player.press("ArrowRight", ..."245u");
  await player.waitFor(".smelled", "I meant no harm.");
  await pause(player);
  pictures.push(await player.picture());

  await player.press(..."13u", "ArrowLeft");
  await player.waitFor(".smelled", "No presents.");
  assert.deepEqual((await player.texts(".levels .strong")), ["gift 38", "not 76"]);
  pictures.push(await player.picture());
  await pause(player);
  pictures.push(await player.picture());

  await player.press("w");
  await player.waitFor(".smelled");
  pictures.push(await player.picture());
  await player.close();
  return pictures;
}

await withChromium(gpuFlags, async browser => {
  const undisturbed = await play(browser, () => {});
  const restored = await play(browser, async player => {
    const before = await player.run(() => restorations);
    await browser.send("Browser.crashGpuProcess");
    await player.until("the canvas to be restored", async () => await player.run(() => restorations) > before);
  });

  assert.deepEqual(restored.map((picture, i) => picture === undisturbed[i]), [true, true, true, true]);
  assert.equal(new Set(undisturbed).size, 3);
});
