#!/usr/bin/env node
// Checks the colors of the built page's printouts in Chromium, since a page test can't read a color.
import { spawn } from "node:child_process";
import { once } from "node:events";
import { mkdtempSync, readFile, rmSync } from "node:fs";
import { createServer } from "node:http";
import { tmpdir } from "node:os";
import { extname, join } from "node:path";

// Each is what's printed, and the buttons that lead to it from a new flight. A dialog has to be dark
// on light, with backgrounds on or off. The panel is dark, as on the screen, and needs them on.
const topics = ["Outlook", "Trade-offs", "Switching order", "Plan", "Log"];
const printouts = [
  { part: "dialog", buttons: ["Handbook"] },
  { part: "dialog", buttons: ["Camera", "Mode sheet"] },
  { part: "dialog", buttons: ["Plan", "Suggest", "Plan sheet"] },
  ...topics.map((topic) => ({ part: "aside", buttons: ["Fly a year", "Camera", "Plan", "Suggest", topic] })),
];

// This runs in the page. It returns each text in the part that would be hard to read on paper.
async function unreadableTexts({ part, buttons }) {
  const find = async (search) => {
    while (!search()) await new Promise((resolve) => setTimeout(resolve, 20));
    return search();
  };

  for (const name of buttons) {
    const isNamed = (button) => (button.ariaLabel ?? button.textContent) === name;
    (await find(() => [...document.querySelectorAll("button")].find(isNamed))).click();
    await new Promise(requestAnimationFrame);
  }

  // A button's colors fade from one state to the next.
  await Promise.allSettled(
    document.getAnimations().filter((it) => it instanceof CSSTransition).map((it) => it.finished),
  );

  const printed = await find(() => document.querySelector(part));
  const pen = new OffscreenCanvas(1, 1).getContext("2d", { willReadFrequently: true });

  // Paints the colors on white paper, one over another, and returns WCAG's relative luminance.
  const luminance = (colors) => {
    for (pen.fillStyle of ["white", ...colors]) pen.fillRect(0, 0, 1, 1);
    const [red, green, blue] = [...pen.getImageData(0, 0, 1, 1).data].map((it) => (it / 255) ** 2.2);
    return 0.2126 * red + 0.7152 * green + 0.0722 * blue;
  };

  const backgrounds = (element) =>
    element ? [...backgrounds(element.parentElement), getComputedStyle(element).backgroundColor] : [];
  const ownText = (element) =>
    element instanceof HTMLInputElement && element.type === "text"
      ? element.value
      : [...element.childNodes].map((node) => (node instanceof Text ? node.data : "")).join("").trim();

  // This is over 1 for dark on light, and under 1 for light on dark.
  const contrast = (element, behind) =>
    (luminance(behind) + 0.05) / (luminance([...behind, getComputedStyle(element).color]) + 0.05);
  const isReadable = (element) => {
    const [on, off] = [contrast(element, backgrounds(element)), contrast(element, [])];
    return (part === "dialog" ? Math.min(on, off) : Math.max(on, 1 / on)) >= 4.5;
  };

  const texts = [...printed.querySelectorAll("*")].filter((it) => ownText(it) && it.checkVisibility());
  if (texts.length === 0) throw Error("nothing is printed");
  return texts.filter((it) => !isReadable(it)).map(ownText);
}

const types = { ".html": "text/html", ".js": "text/javascript", ".css": "text/css" };
const server = createServer((request, response) => {
  const path = join(process.env.SITE, request.url === "/" ? "index.html" : request.url);
  readFile(path, (error, body) => {
    response.writeHead(error ? 404 : 200, { "content-type": types[extname(path)] ?? "text/plain" });
    response.end(body);
  });
}).listen(0, "127.0.0.1");
await once(server, "listening");

// Chromium's sandbox won't start for root, and this only opens our own page.
const profile = mkdtempSync(join(tmpdir(), "printing-"));
const chromium = spawn(
  process.env.CHROME_PATH ?? "chromium",
  ["--headless", "--no-sandbox", "--remote-debugging-pipe", `--user-data-dir=${profile}`],
  { stdio: ["ignore", "ignore", "ignore", "pipe", "pipe"], timeout: 120_000 },
);

// Its messages are JSON, each ended by a zero. A reply has its command's id, and an event a name.
let unread = "";
let lastId = 0;
chromium.stdio[4].setEncoding("utf8").on("data", (piece) => {
  const messages = (unread + piece).split("\0");
  unread = messages.pop();
  for (const message of messages.map((it) => JSON.parse(it))) {
    chromium.emit(`${message.id ?? message.method}`, message);
  }
});
const exited = once(chromium, "exit").then(() => server.close());

async function send(method, params, sessionId) {
  const id = ++lastId;
  chromium.stdio[3].write(`${JSON.stringify({ id, method, params, sessionId })}\0`);
  const [{ result, error = result.exceptionDetails }] = await once(chromium, `${id}`);
  if (error) throw Error(`${method}: ${JSON.stringify(error)}`);
  return result;
}

for (const printout of printouts) {
  const { browserContextId } = await send("Target.createBrowserContext");
  const { targetId } = await send("Target.createTarget", { url: "about:blank", browserContextId });
  const { sessionId } = await send("Target.attachToTarget", { targetId, flatten: true });
  await send("Page.enable", {}, sessionId);
  await send("Emulation.setEmulatedMedia", { media: "print" }, sessionId);
  const loaded = once(chromium, "Page.loadEventFired");
  await send("Page.navigate", { url: `http://127.0.0.1:${server.address().port}/` }, sessionId);
  await loaded;

  const expression = `(${unreadableTexts})(${JSON.stringify(printout)})`;
  const options = { expression, awaitPromise: true, returnByValue: true };
  const texts = (await send("Runtime.evaluate", options, sessionId)).result.value;
  await send("Target.disposeBrowserContext", { browserContextId });
  if (texts.length === 0) continue;
  console.log(`${printout.buttons.at(-1)}: ${texts.length} texts can't be read: ${texts.slice(0, 4).join(" | ")}`);
  process.exitCode = 1;
}

await send("Browser.close");
await exited;
rmSync(profile, { recursive: true, force: true, maxRetries: 5 });
