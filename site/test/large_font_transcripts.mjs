#!/usr/bin/env node
// With a larger font on a phone, both transcripts can be read, and their buttons tapped.
import assert from "node:assert/strict";
import { withChromium } from "./support/chromium.mjs";
import { layoutFaults } from "./support/layout.mjs";
import { Player } from "./support/player.mjs";

await withChromium([], async browser => {
  for (const [width, height, font] of [[360, 660, 20], [360, 660, 24], [390, 664, 24]]) {
    const player = await Player.open(browser, { width, height, font, isTouch: true });
    await player.press(..."125u124ur1u23u");
    await player.waitFor("dialog h2", "An understanding");
    assert.equal((await player.texts("dialog .earned")).length, 3);
    assert.equal((await player.texts(".guest .said")).length, 5);
    assert.equal((await player.texts(".host .said"))[4], "Osmund smelled “A gift for me, please.” me gift");
    assert.equal((await player.texts("dialog > footer > button")).length, 5);
    assert.deepEqual(await player.run(layoutFaults, width), [], `${width} by ${height}, at ${font} px`);

    await player.click("Look back at turn 5");
    await player.waitFor(".when", "turn 5 of 5");
    await player.click("Back to the transcripts");
    await player.waitFor("dialog");
    await player.click("Next: The Trampled Mushrooms");
    await player.waitFor(".briefing h2", "The Trampled Mushrooms");
    await player.close();
  }
});
