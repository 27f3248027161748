// Serves the built page and drives it in Chromium, for the scripts beside this file.
import { spawn } from "node:child_process";
import { once } from "node:events";
import { mkdtempSync, readFile, rmSync } from "node:fs";
import { createServer } from "node:http";
import { tmpdir } from "node:os";
import { extname, join } from "node:path";

const types = { ".html": "text/html", ".js": "text/javascript", ".css": "text/css" };
const server = createServer((request, response) => {
  const path = join(process.env.SITE, request.url === "/" ? "index.html" : request.url);
  readFile(path, (error, body) => {
    response.writeHead(error ? 404 : 200, { "content-type": types[extname(path)] ?? "text/plain" });
    response.end(body);
  });
}).listen(0, "127.0.0.1");
await once(server, "listening");

// Chromium's sandbox won't start for root, and this only opens our own page.
const profile = mkdtempSync(join(tmpdir(), "petrel-"));
const chromium = spawn(
  process.env.CHROME_PATH ?? "chromium",
  ["--headless", "--no-sandbox", "--remote-debugging-pipe", `--user-data-dir=${profile}`],
  { stdio: ["ignore", "ignore", "ignore", "pipe", "pipe"], timeout: 120_000 },
);

// Its messages are JSON, each ended by a zero. A reply has its command's id, and an event a name.
let unread = "";
let lastId = 0;
chromium.stdio[4].setEncoding("utf8").on("data", (piece) => {
  const messages = (unread + piece).split("\0");
  unread = messages.pop();
  for (const message of messages.map((it) => JSON.parse(it))) {
    chromium.emit(`${message.id ?? message.method}`, message);
  }
});
const exited = once(chromium, "exit").then(() => server.close());

async function send(method, params, sessionId) {
  const id = ++lastId;
  chromium.stdio[3].write(`${JSON.stringify({ id, method, params, sessionId })}\0`);
  const [{ result, error = result.exceptionDetails }] = await once(chromium, `${id}`);
  if (error) throw Error(`${method}: ${JSON.stringify(error)}`);
  return result;
}

// Opens a new flight, calls the function in that page, and returns its result.
export async function runInPage(steps, argument, media = "screen") {
  const { browserContextId } = await send("Target.createBrowserContext");
  const { targetId } = await send("Target.createTarget", { url: "about:blank", browserContextId });
  const { sessionId } = await send("Target.attachToTarget", { targetId, flatten: true });
  await send("Page.enable", {}, sessionId);
  await send("Emulation.setEmulatedMedia", { media }, sessionId);
  await send("Emulation.setFocusEmulationEnabled", { enabled: true }, sessionId);
  const loaded = once(chromium, "Page.loadEventFired");
  await send("Page.navigate", { url: `http://127.0.0.1:${server.address().port}/` }, sessionId);
  await loaded;

  const expression = `(${steps})(${JSON.stringify(argument)})`;
  const options = { expression, awaitPromise: true, returnByValue: true };
  const { result } = await send("Runtime.evaluate", options, sessionId);
  await send("Target.disposeBrowserContext", { browserContextId });
  return result.value;
}

export async function closeChromium() {
  await send("Browser.close");
  await exited;
  rmSync(profile, { recursive: true, force: true, maxRetries: 5 });
}
