// Opens the built site in Chromium, for what test_tabs can't emulate.
import { spawn } from "node:child_process";
import { once } from "node:events";
import { mkdtemp, readFile, rm } from "node:fs/promises";
import { createServer } from "node:http";
import { tmpdir } from "node:os";
import { extname, join } from "node:path";
import { setTimeout as sleep } from "node:timers/promises";

const types = { ".html": "text/html", ".js": "text/javascript", ".css": "text/css", ".svg": "image/svg+xml" };
const timeLimit = 300_000;

// Calls `use` with a tab, and then closes the browser and the server.
export async function withTab(use) {
  const server = createServer(serveSite).listen(0, "127.0.0.1");
  await once(server, "listening");
  const origin = `http://127.0.0.1:${server.address().port}`;
  const profile = await mkdtemp(join(tmpdir(), "over-the-fence-"));
  const flags = ["--headless", "--remote-debugging-pipe", `--user-data-dir=${profile}`];

  // This is Stet's own setting, for a machine where Chromium's sandbox can't start.
  if (process.env.STET_NO_BROWSER_SANDBOX === "1") flags.push("--no-sandbox");
  const chromium = spawn(process.env.CHROME_PATH ?? process.env.CHROME ?? "chromium", flags, {
    stdio: ["ignore", "ignore", "ignore", "pipe", "pipe"],
    timeout: timeLimit,
  });

  const closed = once(chromium, "close");
  const send = connect(chromium, closed);
  try {
    const { targetId } = await send("Target.createTarget", { url: "about:blank" });
    const { sessionId } = await send("Target.attachToTarget", { targetId, flatten: true });
    await use(new Tab(origin, (method, params) => send(method, params, sessionId)));
  } finally {
    await Promise.allSettled([send("Browser.close"), closed]);
    server.close();
    await rm(profile, { recursive: true, maxRetries: 5 });
  }
}

async function serveSite(request, response) {
  const path = request.url === "/" ? "/index.html" : new URL(request.url, "http://127.0.0.1").pathname;
  const file = await readFile(join(process.env.SITE, path)).catch(() => null);
  response.writeHead(file ? 200 : 404, { "content-type": types[extname(path)] ?? "text/plain" }).end(file);
}

// The DevTools protocol is JSON messages, each of which ends in a zero byte.
function connect(chromium, closed) {
  const waiting = new Map();
  let unread = "";
  chromium.stdio[4].setEncoding("utf8").on("data", (text) => {
    const messages = (unread + text).split("\0");
    unread = messages.pop();
    for (const reply of messages.map((it) => JSON.parse(it))) waiting.get(reply.id)?.(reply);
  });

  return async (method, params, sessionId) => {
    const id = waiting.size + 1;
    const replied = new Promise((resolve) => waiting.set(id, resolve));
    chromium.stdio[3].write(`${JSON.stringify({ id, method, params, sessionId })}\0`);
    const reply = await Promise.race([replied, closed.then(() => ({ error: { message: "Chromium has gone" } }))]);
    if (reply.error) throw new Error(`${method}: ${reply.error.message}`);
    return reply.result;
  };
}

class Tab {
  constructor(origin, send) {
    this.origin = origin;
    this.send = send;
  }

  // Runs a function in the page. It can use nothing from here but its arguments.
  async run(code, ...values) {
    const expression = `(${code})(...${JSON.stringify(values)})`;
    const reply = await this.send("Runtime.evaluate", { expression, awaitPromise: true, returnByValue: true });
    if (reply.exceptionDetails) throw new Error(reply.exceptionDetails.exception.description);
    return reply.result.value;
  }

  async waitFor(selector) {
    const deadline = Date.now() + 30_000;
    while (!(await this.run((it) => document.querySelector(it) !== null, selector))) {
      if (Date.now() > deadline) throw new Error(`the page has no ${selector}`);
      await sleep(20);
    }
  }

  // The window is tall enough to hold any strip, and fine enough to give thin letters their full colour.
  async open(save, media) {
    const features = Object.entries(media).map(([name, value]) => ({ name, value }));
    await this.send("Emulation.setEmulatedMedia", { features });
    await this.send("Emulation.setDeviceMetricsOverride", { width: 1000, height: 2000, deviceScaleFactor: 2, mobile: false });
    await this.send("Page.navigate", { url: `${this.origin}/ball.svg` });
    await this.waitFor("svg:root");
    await this.run((text) => localStorage.setItem("month", text), JSON.stringify(save));
    await this.send("Page.navigate", { url: this.origin });
    await this.waitFor("#date");
  }

  // This leaves the pointer and the focus where they were.
  async click(selector) {
    await this.waitFor(selector);
    await this.run((it) => document.querySelector(it).click(), selector);
  }

  // Takes a picture of the window. Code in the page can then call `brightnessIn(box)`, which gives the
  // relative luminance of each of the box's pixels, darkest first.
  async photograph() {
    await this.run(() => Promise.allSettled(document.getAnimations().map((it) => it.finished)));
    const { data } = await this.send("Page.captureScreenshot", { optimizeForSpeed: true });
    await this.run(async (base64) => {
      const picture = await createImageBitmap(new Blob([Uint8Array.from(atob(base64), (it) => it.charCodeAt(0))]));
      const context = new OffscreenCanvas(picture.width, picture.height).getContext("2d", { willReadFrequently: true });
      context.drawImage(picture, 0, 0);
      const linear = (byte) => (byte <= 10 ? byte / 255 / 12.92 : ((byte / 255 + 0.055) / 1.055) ** 2.4);
      window.brightnessIn = ({ x, y, width, height }) => {
        const { data } = context.getImageData(...[x, y, width, height].map((it) => it * devicePixelRatio));
        const brightness = (at) => 0.2126 * linear(data[at]) + 0.7152 * linear(data[at + 1]) + 0.0722 * linear(data[at + 2]);
        return Float64Array.from({ length: data.length / 4 }, (_, i) => brightness(4 * i)).sort();
      };
    }, data);
  }
}
