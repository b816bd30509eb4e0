// Runs in the page. It lists whatever in the open sheet, or else on the page, can't be read or
// pressed by scrolling up and down.
export function layoutFaults(screenWidth) {
  const scope = document.querySelector("dialog") ?? document.body;
  const isShown = element => element.checkVisibility() && !element.closest(".sr-only, thead, option");
  const name = node => `“${node.textContent.trim().slice(0, 30)}”`;
  const faults = [];

  // A phone widens its window to fit a page that's too wide.
  if (document.documentElement.scrollWidth > screenWidth) faults.push("the page is too wide");

  // Scrolls each box round the element as a finger could, to bring `place` to its middle.
  function reveal(element, place) {
    const offCenter = (top, height) => place().y + place().height / 2 - (top + height / 2);
    for (let box = element; box !== document.body; box = box.parentElement) {
      if (box.scrollHeight > box.clientHeight && getComputedStyle(box).overflowY === "auto") {
        box.scrollBy({ top: offCenter(box.getBoundingClientRect().y, box.clientHeight), behavior: "instant" });
      }
    }
    if (scope === document.body) scrollBy({ top: offCenter(0, innerHeight), behavior: "instant" });
  }

  function isInReach(element, place) {
    reveal(element, place);
    const { left, right, top, height } = place();
    return left >= 0 && right <= screenWidth && [0.3, 0.7].every(share =>
      element.contains(document.elementFromPoint((left + right) / 2, top + height * share)));
  }

  for (const control of scope.querySelectorAll("button:enabled, input, select")) {
    if (isShown(control) && !isInReach(control, () => control.getBoundingClientRect())) {
      faults.push(`the control ${name(control)} is out of reach`);
    }
  }
  if (scope === document.body) return faults;

  for (const element of [scope, ...scope.querySelectorAll("div, ol, dl, p, h2, h3, td, button")]) {
    if (isShown(element) && element.scrollWidth > element.clientWidth + 1) {
      faults.push(`${name(element)} is wider than its box`);
    }
  }

  const texts = document.createTreeWalker(scope, NodeFilter.SHOW_TEXT);
  while (texts.nextNode()) {
    const text = texts.currentNode, lines = new Range();
    if (!text.data.trim() || !isShown(text.parentElement)) continue;
    lines.selectNode(text);
    const isReadable = [...lines.getClientRects()].every((line, i) =>
      line.width < 1 || isInReach(text.parentElement, () => lines.getClientRects()[i]));
    if (!isReadable) faults.push(`${name(text)} can't be read`);
  }

  // What's between a sheet's heading and its buttons is the part that there is to read.
  const middle = scope.children[1];
  if (middle.clientHeight < Math.min(middle.scrollHeight, innerHeight / 3) - 1) {
    faults.push(`there are only ${middle.clientHeight} px to read in`);
  }
  return faults;
}
