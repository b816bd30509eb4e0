#!/usr/bin/env node
// In a high-contrast theme, the seals and bars show what they should, and nothing near them is faint.
import assert from "node:assert/strict";
import { withChromium } from "./support/chromium.mjs";
import { faintParts, fills, openInTheme } from "./support/eye.mjs";

await withChromium([], async browser => {
  for (const theme of ["dark", "light"]) {
    const player = await openInTheme(browser, theme);
    const areFilled = async selector => (await fills(player, selector)).map(share => share > 0.5);
    await player.press(..."12u13uw2u");
    await player.waitFor("dialog h2", "An understanding");
    assert.deepEqual(await areFilled("dialog .wax"), [true, true, false], theme);

    await player.press("Escape");
    assert.deepEqual(await areFilled(".trust span"), [...Array(8).fill(true), false, false], theme);
    const [, me, gift] = await fills(player, ".track");
    assert.ok(Math.abs(me - 0.58) < 0.03 && Math.abs(gift - 0.22) < 0.03, `${theme}: ${me} and ${gift}`);

    // The pointer is on the button just after each press.
    for (const button of ["Sound", "Sound"]) {
      await player.tab.send("Input.dispatchMouseEvent", { type: "mouseMoved", x: 0, y: 0 });
      assert.deepEqual(await faintParts(player, ".sound"), [], theme);
      await player.click(button);
      assert.deepEqual(await faintParts(player, ".sound"), [], theme);
    }

    await player.click("Errands");
    await player.waitFor("dialog");
    assert.deepEqual(await areFilled(".errand-sugar .wax"), [true, true, false], theme);
    assert.deepEqual(await faintParts(player, ".errand-sugar"), [], theme);
    await player.close();
  }
});
