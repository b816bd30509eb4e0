// Judges the page by a screenshot, since a high-contrast theme overrides what the styles say.
import { Player } from "./player.mjs";

// Runs in the page, and gives it `eye`. Contrast is WCAG's, from 1 to 21.
function addEye() {
  let shot;
  const linear = value => value <= 10 ? value / 3294.6 : ((value / 255 + 0.055) / 1.055) ** 2.4;
  const contrast = (a, b) => (Math.max(a, b) + 0.05) / (Math.min(a, b) + 0.05);
  const range = (from, to) => Array.from({ length: Math.floor(to) - Math.ceil(from) }, (_, i) => Math.ceil(from) + i);

  function light(x, y) {
    const at = 4 * (Math.floor(y) * shot.width + Math.floor(x));
    return 0.2126 * linear(shot.data[at]) + 0.7152 * linear(shot.data[at + 1]) + 0.0722 * linear(shot.data[at + 2]);
  }

  const lights = box => range(box.top, box.bottom).flatMap(y => range(box.left, box.right).map(x => light(x, y)));

  window.eye = {
    async open(png) {
      const image = await createImageBitmap(new Blob([Uint8Array.from(atob(png), c => c.charCodeAt(0))]));
      const pen = new OffscreenCanvas(image.width, image.height).getContext("2d");
      pen.drawImage(image, 0, 0);
      shot = pen.getImageData(0, 0, image.width, image.height);
    },

    // How far the strokes in a box stand out from its commonest shade.
    clarity(box) {
      const shades = Map.groupBy(lights(box), shade => shade);
      const [ground] = [...shades].reduce((a, b) => b[1].length > a[1].length ? b : a);
      return Math.max(...[...shades.keys()].map(shade => contrast(shade, ground)));
    },

    // The share of an element, inside any border, that stands out from what's just to its left.
    fill(element) {
      const { left, right, top, bottom } = element.getBoundingClientRect();
      const ground = light(left - 2, top), rim = (bottom - top) / 4;
      const inside = lights({ left: left + 1, right: right - 1, top: top + rim, bottom: bottom - rim });
      return inside.filter(shade => contrast(shade, ground) >= 3).length / inside.length;
    },
  };
}

export function openInTheme(browser, theme) {
  const media = { "forced-colors": "active", "prefers-color-scheme": theme };
  return Player.open(browser, { width: 1280, height: 900, media, preludes: [addEye] });
}

// Takes a screenshot once nothing is fading, and calls a function in the page that can use `eye`.
export async function look(player, code, ...values) {
  await player.run(() => Promise.allSettled(document.getAnimations().map(fade => fade.finished)).then(() => {}));
  const { data } = await player.tab.send("Page.captureScreenshot");
  await player.run(png => eye.open(png), data);
  return player.run(code, ...values);
}

// How much of each match is filled, from 0 to 1.
export function fills(player, selector) {
  return look(player, selector => [...document.querySelectorAll(selector)].map(eye.fill), selector);
}

// The words and icons in an element that are too faint to make out. A disabled control may be faint.
export function faintParts(player, selector) {
  return look(player, selector => {
    const parts = document.createTreeWalker(document.querySelector(selector));
    const faint = [];
    while (parts.nextNode()) {
      const part = parts.currentNode, span = new Range();
      const isIcon = part instanceof SVGSVGElement && !part.closest(".bottle");
      if (!isIcon && !(part instanceof Text && /\w/.test(part.data))) continue;
      if (part.parentElement.closest(".sr-only, :disabled")) continue;
      span.selectNode(part);
      const [box] = span.getClientRects();
      const isInView = box && part.parentElement.closest("button, p, li, td, th, dt, dd, h1, h2, h3, div")
        .contains(document.elementFromPoint(box.x + box.width / 2, box.bottom - 2));
      if (isInView && eye.clarity(box) < 4.5) {
        faint.push(isIcon ? `an icon in .${part.parentElement.className}` : part.data);
      }
    }
    return faint;
  }, selector);
}
