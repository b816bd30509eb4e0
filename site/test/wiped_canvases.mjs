#!/usr/bin/env node
// A browser may wipe any canvas, on the page or off it, and restores each in its own time. Whichever
// it wipes, the room has to look just as it did.
import assert from "node:assert/strict";
import { withChromium } from "./support/chromium.mjs";
import { Player } from "./support/player.mjs";

// Runs in the page. It finds the canvases by watching what's copied, so it covers any that's added.
function watchCanvases() {
  const inUse = new Set(), { drawImage } = CanvasRenderingContext2D.prototype;
  CanvasRenderingContext2D.prototype.drawImage = function (source, ...place) {
    inUse.add(this.canvas).add(source);
    drawImage.call(this, source, ...place);
  };

  window.canvasesInUse = async () => {
    inUse.clear();
    await new Promise(done => requestAnimationFrame(() => requestAnimationFrame(done)));
    return [...inUse];
  };

  // This is what the standard has a browser do. No frame comes in between, as in a hidden tab.
  window.wipe = async position => {
    const canvas = (await canvasesInUse())[position];
    canvas.dispatchEvent(new Event("contextlost", { cancelable: true }));
    canvas.getContext("2d").reset();
    canvas.dispatchEvent(new Event("contextrestored"));
  };
}

await withChromium([], async browser => {
  const player = await Player.open(browser, { width: 800, height: 460, preludes: [watchCanvases] });
  await player.chooseErrand("A Social Call");
  await player.press(..."345u12u");
  await player.waitFor(".smelled");

  // There's the page's canvas, the parlor, the haze, and a billow for each of the five scents.
  const count = await player.run(async () => (await canvasesInUse()).length);
  assert.ok(count >= 8);

  const spoiled = [];
  for (let position = 0; position < count; position++) {
    const before = await player.picture();
    await player.run(position => wipe(position), position);
    if (await player.picture() !== before) spoiled.push(position);
  }
  assert.deepEqual(spoiled, []);
});
