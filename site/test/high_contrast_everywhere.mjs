#!/usr/bin/env node
// In a high-contrast theme, every word and icon stands out, and every gauge shows its number.
import assert from "node:assert/strict";
import { withChromium } from "./support/chromium.mjs";
import { faintParts, fills, openInTheme } from "./support/eye.mjs";

await withChromium([], async browser => {
  const faults = [];
  for (const theme of ["dark", "light"]) {
    const player = await openInTheme(browser, theme);
    const report = (what, found) => found.length && faults.push(`${what}, ${theme}: ${found.join(", ")}`);

    async function checkSheet(what) {
      await player.waitFor("dialog");
      report(what, await faintParts(player, "dialog"));
    }

    async function checkRoom(what) {
      report(what, await faintParts(player, ".page"));
      const levels = (await player.texts(".levels .number")).map(level => Math.min(level / 100, 1));
      const bars = await fills(player, ".track");
      report(what, levels.filter((level, i) => Math.abs(bars[i] - level) > 0.03).map(level => `no bar of ${level}`));
      const trust = Number((await player.texts(".standing"))[0].match(/\d+/));
      const marks = await fills(player, ".trust span");
      report(what, marks.every((share, i) => share > 0.5 === i < trust) ? [] : [`no ${trust} marks`]);
    }

    await checkRoom("the opening");
    await player.press(..."125u124u");
    await player.waitFor(".smelled");
    await player.press(..."23");
    await checkRoom("bottles in hand");
    await player.press(..."23r1u23u");
    await checkSheet("the transcripts");
    await player.click("Look back at turn 4");
    await player.waitFor(".looking-back");
    await checkRoom("a look back");
    await player.click("Rehearse from here");
    await player.waitFor(".forecast");
    await player.press(..."h23");
    await checkRoom("a rehearsal");
    await player.press("u");
    await checkSheet("a rehearsal's transcripts");
    await player.click("Try it for real");
    await player.waitFor(".crib");
    await checkRoom("a crib");
    for (const sheet of ["Errands", "Phrasebook", "How to play"]) {
      await player.click(sheet);
      await checkSheet(sheet);
      await player.press("Escape");
    }
    await player.close();
  }
  assert.deepEqual(faults, []);
});
