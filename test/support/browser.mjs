// Opens the built site in Chromium. A page test can't set the browser's font size, and this can.
import { spawn } from "node:child_process";
import { once } from "node:events";
import { mkdtemp, readFile, rm } from "node:fs/promises";
import { createServer } from "node:http";
import { tmpdir } from "node:os";
import { extname, join } from "node:path";

const types = { ".html": "text/html", ".js": "text/javascript", ".css": "text/css", ".svg": "image/svg+xml" };

async function serve(folder) {
  const server = createServer(async (request, response) => {
    const path = request.url === "/" ? "/index.html" : new URL(request.url, "http://site").pathname;
    const body = await readFile(join(folder, path)).catch(() => null);
    response.writeHead(body ? 200 : 404, { "content-type": types[extname(path)] ?? "text/plain" }).end(body);
  });
  await once(server.listen(0, "127.0.0.1"), "listening");
  return server;
}

// Returns a function that sends a command of the DevTools protocol, and waits for its result.
function connect(chromium) {
  const waiting = new Map();
  let sent = 0, unread = "";
  chromium.stdio[4].setEncoding("utf8").on("data", text => {
    const messages = (unread + text).split("\0");
    unread = messages.pop();
    for (const message of messages.map(it => JSON.parse(it))) waiting.get(message.id)?.(message);
  });

  return async (method, params = {}, sessionId) => {
    const id = ++sent;
    chromium.stdio[3].write(JSON.stringify({ id, method, params, sessionId }) + "\0");
    const { result, error } = await new Promise(resolve => waiting.set(id, resolve));
    if (error) throw new Error(`${method}: ${error.message}`);
    return result;
  };
}

class Tab {
  constructor(send) { this.send = send; }

  // Calls a function in the page.
  async run(action, ...values) {
    const expression = `(${action})(...${JSON.stringify(values)})`;
    const reply = await this.send("Runtime.evaluate", { expression, awaitPromise: true, returnByValue: true });
    if (reply.exceptionDetails) throw new Error(reply.exceptionDetails.exception.description);
    return reply.result.value;
  }

  async settle() { await this.run(() => new Promise(done => requestAnimationFrame(() => setTimeout(done)))); }

  // Shows a game as if another tab had just saved it.
  async load(save) {
    await this.run((key, text) => {
      localStorage.setItem(key, text);
      dispatchEvent(new StorageEvent("storage", { key, storageArea: localStorage }));
    }, "enough-type-game", JSON.stringify(save));
    await this.settle();
  }

  async click(selector) {
    await this.run(it => document.querySelector(it).click(), selector);
    await this.settle();
  }

  async set_screen(font_size, width, height = 664) {
    await this.send("Page.setFontSizes", { fontSizes: { standard: font_size } });
    await this.send("Emulation.setDeviceMetricsOverride", { width, height, deviceScaleFactor: 1, mobile: false });
    await this.send("Emulation.setTouchEmulationEnabled", { enabled: width < 800 });
    await this.settle();
  }
}

export async function with_tab(steps) {
  const server = await serve(process.env.SITE);
  const profile = await mkdtemp(join(tmpdir(), "enough-type-"));
  const flags = ["--headless", "--remote-debugging-pipe", "--hide-scrollbars", "--force-prefers-reduced-motion"];
  if (process.getuid() === 0) flags.push("--no-sandbox"); // Chromium can't have its sandbox as root.
  const chromium = spawn(process.env.CHROME_PATH ?? "chromium", [...flags, `--user-data-dir=${profile}`], {
    stdio: ["ignore", "ignore", "ignore", "pipe", "pipe"],
  });

  const send = connect(chromium), exit = once(chromium, "exit");
  try {
    const { targetId } = await send("Target.createTarget", { url: "about:blank" });
    const { sessionId } = await send("Target.attachToTarget", { targetId, flatten: true });
    const tab = new Tab((method, params) => send(method, params, sessionId));
    await tab.send("Page.navigate", { url: `http://127.0.0.1:${server.address().port}/` });
    while (!(await tab.run(() => document.querySelector("main") !== null))) await tab.settle();
    await steps(tab);
  } finally {
    send("Browser.close");
    await exit;
    server.close();
    await rm(profile, { recursive: true, force: true, maxRetries: 5 });
  }
}
