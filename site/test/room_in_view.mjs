#!/usr/bin/env node
// At the top of the page, the whole room is in view on any screen that's as tall as the room.
import assert from "node:assert/strict";
import { withChromium } from "./support/chromium.mjs";
import { Player } from "./support/player.mjs";

await withChromium([], async browser => {
  const player = await Player.open(browser, { isTouch: true });
  const room = () => player.run(() => document.querySelector("canvas").getBoundingClientRect().toJSON());
  const cutOff = [];
  for (const font of [16, 20, 24]) {
    for (const width of [360, 480, 568, 640, 667, 769, 844, 1000, 1001, 1280, 1920]) {
      for (let height = 220; height <= 620; height += 20) {
        await player.setScreen(width, height, font);
        const box = await room();
        const isInView = box.top >= 0 && box.bottom <= height + 0.5;
        if (box.height <= height && !isInView) cutOff.push(`${width} by ${height} at ${font} px`);
      }
    }
  }
  assert.deepEqual(cutOff, []);
});
