#!/usr/bin/env node
// Checks the colors of the built page's printouts in Chromium, since a page test can't read a color.
import { closeChromium, runInPage } from "./chromium.mjs";

// Each is what's printed, and the buttons that lead to it from a new flight. A dialog has to be dark
// on light, with backgrounds on or off. The panel is dark, as on the screen, and needs them on.
const topics = ["Outlook", "Trade-offs", "Switching order", "Plan", "Log"];
const printouts = [
  { part: "dialog", buttons: ["Handbook"] },
  { part: "dialog", buttons: ["Camera", "Mode sheet"] },
  { part: "dialog", buttons: ["Plan", "Suggest", "Plan sheet"] },
  ...topics.map((topic) => ({ part: "aside", buttons: ["Fly a year", "Camera", "Plan", "Suggest", topic] })),
];

// This runs in the page. It returns each text in the part that would be hard to read on paper.
async function unreadableTexts({ part, buttons }) {
  const find = async (search) => {
    while (!search()) await new Promise((resolve) => setTimeout(resolve, 20));
    return search();
  };

  for (const name of buttons) {
    const isNamed = (button) => (button.ariaLabel ?? button.textContent) === name;
    (await find(() => [...document.querySelectorAll("button")].find(isNamed))).click();
    await new Promise(requestAnimationFrame);
  }

  // A button's colors fade from one state to the next.
  await Promise.allSettled(
    document.getAnimations().filter((it) => it instanceof CSSTransition).map((it) => it.finished),
  );

  const printed = await find(() => document.querySelector(part));
  const pen = new OffscreenCanvas(1, 1).getContext("2d", { willReadFrequently: true });

  // Paints the colors on white paper, one over another, and returns WCAG's relative luminance.
  const luminance = (colors) => {
    for (pen.fillStyle of ["white", ...colors]) pen.fillRect(0, 0, 1, 1);
    const [red, green, blue] = [...pen.getImageData(0, 0, 1, 1).data].map((it) => (it / 255) ** 2.2);
    return 0.2126 * red + 0.7152 * green + 0.0722 * blue;
  };

  const backgrounds = (element) =>
    element ? [...backgrounds(element.parentElement), getComputedStyle(element).backgroundColor] : [];
  const ownText = (element) =>
    element instanceof HTMLInputElement && element.type === "text"
      ? element.value
      : [...element.childNodes].map((node) => (node instanceof Text ? node.data : "")).join("").trim();

  // This is over 1 for dark on light, and under 1 for light on dark.
  const contrast = (element, behind) =>
    (luminance(behind) + 0.05) / (luminance([...behind, getComputedStyle(element).color]) + 0.05);
  const isReadable = (element) => {
    const [on, off] = [contrast(element, backgrounds(element)), contrast(element, [])];
    return (part === "dialog" ? Math.min(on, off) : Math.max(on, 1 / on)) >= 4.5;
  };

  const texts = [...printed.querySelectorAll("*")].filter((it) => ownText(it) && it.checkVisibility());
  if (texts.length === 0) throw Error("nothing is printed");
  return texts.filter((it) => !isReadable(it)).map(ownText);
}

for (const printout of printouts) {
  const texts = await runInPage(unreadableTexts, printout, "print");
  if (texts.length === 0) continue;
  console.log(`${printout.buttons.at(-1)}: ${texts.length} texts can't be read: ${texts.slice(0, 4).join(" | ")}`);
  process.exitCode = 1;
}

await closeChromium();
