#!/usr/bin/env node
// With fonts up to 24 px, on screens 360 wide or more, all of every sheet can be read and pressed by
// scrolling up and down. So can the buttons that lead to the sheets, and back from them.
import assert from "node:assert/strict";
import { withChromium } from "./support/chromium.mjs";
import { layoutFaults } from "./support/layout.mjs";
import { Player } from "./support/player.mjs";

// Each is a width, a height and a font. A layout is tightest just past where it changes, so these
// are the narrowest screens and those just past 20 or 40 ems, and then some drawn from the rest.
const screens = [9, 16, 20, 24].flatMap(font =>
  [[360, 660], [360, 40 * font + 1], [Math.max(360, 20 * font), 40 * font + 1], [40 * font + 1, 320]]
    .map(size => [...size, font]));
screens.push([1001, 320, 24]); // The errand's panel has just moved beside the room.

let seed = Number(process.env.SEED ?? 1);
const between = (low, high) => low + (seed = seed * 48271 % 2147483647) % (high - low + 1);
for (let i = 0; i < 12; i++) screens.push([between(360, i % 2 ? 500 : 1300), between(280, 1100), between(16, 24)]);

await withChromium([], async browser => {
  const player = await Player.open(browser, { isTouch: true });
  const faults = [];

  async function check(what) {
    for (const [width, height, font] of screens) {
      await player.setScreen(width, height, font);
      const found = await player.run(layoutFaults, width);
      if (found.length) faults.push(`${what}, ${width} by ${height} at ${font} px: ${found.slice(0, 3).join(", ")}`);
    }
    await player.setScreen(390, 844, 16);
  }

  await check("the opening");
  for (const sheet of ["Errands", "Phrasebook", "How to play"]) {
    await player.click(sheet);
    await player.waitFor("dialog");
    await check(sheet);
    await player.press("Escape");
  }

  // This agreement leaves some "not", so it has the most buttons, and the longest of them.
  await player.press(..."125u124ur1u23u");
  await player.waitFor("dialog", "Call again tomorrow");
  await check("an agreement's transcripts");
  await player.click("Look back at turn 4");
  await player.waitFor(".looking-back");
  await check("a look back");
  await player.click("Rehearse from here");
  await player.waitFor(".forecast");
  await player.press(..."h23");
  await check("a rehearsal");
  await player.press("u");
  await player.waitFor("dialog", "Try it for real");
  await check("a rehearsal's transcripts");
  await player.click("Stop rehearsing");
  await player.waitFor("dialog", "Call again tomorrow");
  await player.press("Escape");
  await check("an agreement's tray");

  // This visit has the longest word and the longest mixture, and burns the longest candle.
  await player.chooseErrand("A Social Call");
  await player.press(..."35u124u24ul12u", ..."w".repeat(25));
  await player.waitFor("dialog");
  await check("a long visit's transcripts");

  assert.deepEqual(faults, []);
});
