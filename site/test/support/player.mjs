// Steps that the scripts share. They run on the real clock, so each waits for what it needs.
import { setTimeout as sleep } from "node:timers/promises";

// Runs in the page. The canvas is painted in every frame, so a low frame rate keeps the scripts quick.
function slowFrames() {
  const askForFrame = requestAnimationFrame;
  window.nextFrame = () => new Promise(done => askForFrame(done));
  window.requestAnimationFrame = draw => setTimeout(() => askForFrame(draw), 250);
}

export class Player {
  constructor(tab) { this.tab = tab }

  // With reduced motion, the picture holds still and nothing is caught halfway through a fade.
  // `preludes` are functions to run in the page before its own code.
  static async open(browser, options = {}) {
    const { width = 1280, height = 800, font = 16, isTouch = false, media = {}, preludes = [] } = options;
    const player = new Player(await browser.openTab());
    const features = Object.entries({ "prefers-reduced-motion": "reduce", ...media });
    await player.tab.send("Emulation.setEmulatedMedia", {
      features: features.map(([name, value]) => ({ name, value })),
    });
    await player.tab.send("Emulation.setTouchEmulationEnabled", { enabled: isTouch });
    player.isTouch = isTouch;
    await player.setScreen(width, height, font);
    await player.tab.send("Page.enable");
    for (const prelude of [slowFrames, ...preludes]) {
      await player.tab.send("Page.addScriptToEvaluateOnNewDocument", { source: `(${prelude})()` });
    }
    await player.tab.send("Page.navigate", { url: player.tab.address });
    await player.waitFor(".tray");
    return player;
  }

  async setScreen(width, height, font) {
    await this.tab.send("Page.setFontSizes", { fontSizes: { standard: font } });
    await this.tab.send("Emulation.setDeviceMetricsOverride", {
      width, height, deviceScaleFactor: 1, mobile: this.isTouch,
    });
  }

  // Calls a function in the page, which can't see this script's variables.
  async run(code, ...values) {
    const { result, exceptionDetails } = await this.tab.send("Runtime.evaluate", {
      expression: `(${code})(...${JSON.stringify(values)})`, awaitPromise: true, returnByValue: true,
    });
    if (exceptionDetails) throw new Error(exceptionDetails.exception.description);
    return result.value;
  }

  // The whole text of each match.
  texts(selector) {
    return this.run(selector => [...document.querySelectorAll(selector)]
      .map(element => element.textContent.replace(/\s+/g, " ").trim()), selector);
  }

  async until(what, condition) {
    for (const began = Date.now(); !(await condition()); await sleep(50)) {
      if (Date.now() - began > 60_000) throw new Error(`gave up waiting for ${what}`);
    }
  }

  waitFor(selector, showing = "") {
    return this.until(`${selector} ${showing}`, async () =>
      (await this.texts(selector)).some(text => text.includes(showing)));
  }

  drawn() { return this.run(() => nextFrame().then(nextFrame)) }

  // Each key is a character, or a name such as "Escape".
  async press(...keys) {
    for (const key of keys) {
      const windowsVirtualKeyCode = { Escape: 27, ArrowLeft: 37, ArrowRight: 39 }[key];
      for (const type of ["keyDown", "keyUp"]) {
        await this.tab.send("Input.dispatchKeyEvent", { type, key, windowsVirtualKeyCode });
      }
    }
    await this.drawn();
  }

  // Scrolls to the button whose name begins so, and clicks or taps whatever is at its middle.
  async click(name) {
    // The page ignores a press that comes just after one on another control in the same place.
    await this.pause;
    const point = await this.run(name => {
      const button = [...(document.querySelector("dialog") ?? document).querySelectorAll("button")]
        .find(button => (button.ariaLabel ?? button.textContent).trim().startsWith(name));
      if (!button) throw new Error(`there's no button called ${name}`);
      button.scrollIntoView({ block: "center", behavior: "instant" });
      const box = button.getBoundingClientRect();
      return { x: box.x + box.width / 2, y: box.y + box.height / 2 };
    }, name);
    await this.drawn();
    if (this.isTouch) {
      await this.tab.send("Input.dispatchTouchEvent", { type: "touchStart", touchPoints: [point] });
      await this.tab.send("Input.dispatchTouchEvent", { type: "touchEnd", touchPoints: [] });
    } else {
      for (const type of ["mousePressed", "mouseReleased"]) {
        await this.tab.send("Input.dispatchMouseEvent", { type, ...point, button: "left", clickCount: 1 });
      }
    }
    this.pause = sleep(600);
    await this.drawn();
  }

  async chooseErrand(title) {
    await this.click("Errands");
    await this.waitFor("dialog");
    await this.click(title);
    await this.waitFor(".briefing h2", title);
  }

  // Every pixel of the canvas, once it has had two more frames.
  picture() {
    return this.run(async () => {
      await new Promise(done => requestAnimationFrame(() => requestAnimationFrame(done)));
      return document.querySelector("canvas").toDataURL();
    });
  }

  close() { return this.tab.close() }
}
