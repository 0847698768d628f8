// Drives the built page in a real Chromium, for what a page test can't do: restart the browser's
// graphics, hold its sound back, or read the color of text.
import { spawn } from "node:child_process";
import { mkdtemp, readFile, rm } from "node:fs/promises";
import { createServer } from "node:http";
import { tmpdir } from "node:os";
import { extname, join } from "node:path";
import { setTimeout as sleep } from "node:timers/promises";

const types = { ".html": "text/html", ".css": "text/css", ".js": "text/javascript", ".wasm": "application/wasm" };

async function serveSite() {
  const server = createServer(async (request, response) => {
    const path = new URL(request.url, "http://site").pathname.replace(/^\/$/, "/index.html");
    const body = await readFile(join(process.env.SITE, path)).catch(() => null);
    response.writeHead(body ? 200 : 404, { "content-type": types[extname(path)] ?? "text/plain" });
    response.end(body);
  });
  await new Promise(resolve => server.listen(0, "127.0.0.1", resolve));
  return server;
}

// Returns a function that sends a command of the DevTools protocol, and gives its result.
function connect(chromium) {
  const waiting = new Map();
  let lastId = 0, unread = "";
  chromium.stdio[4].setEncoding("utf8").on("data", text => {
    const messages = (unread + text).split("\0");
    unread = messages.pop();
    for (const message of messages.map(it => JSON.parse(it))) waiting.get(message.id)?.(message);
  });
  return (method, params = {}, sessionId) => new Promise((resolve, reject) => {
    waiting.set(++lastId, ({ result, error }) => error ? reject(new Error(`${method}: ${error.message}`)) : resolve(result));
    chromium.stdio[3].write(JSON.stringify({ id: lastId, method, params, sessionId }) + "\0");
  });
}

// This runs in the page. Its frames only come when they're asked for, and each is fifteen ticks.
function takeOverFrames() {
  let callbacks = new Map(), lastId = 0, now = 0;
  window.requestAnimationFrame = callback => (callbacks.set(++lastId, callback), lastId);
  window.cancelAnimationFrame = id => callbacks.delete(id);
  window.runFrames = async count => {
    for (let frame = 0; frame < count; frame++) {
      const due = callbacks;
      callbacks = new Map();
      now += 250;
      for (const callback of due.values()) callback(now);
      await new Promise(resolve => setTimeout(resolve));
    }
  };
}

class Page {
  constructor(send, sendToBrowser) { Object.assign(this, { send, sendToBrowser }); }

  // Calls a function in the page, which doesn't count as a gesture.
  async run(code, ...values) {
    const expression = `(${code})(...${JSON.stringify(values)})`;
    const { result, exceptionDetails } = await this.send("Runtime.evaluate", { expression, awaitPromise: true, returnByValue: true });
    if (exceptionDetails) throw new Error(result.description);
    return result.value;
  }

  async until(what, isSo) {
    for (let tries = 0; !await isSo(); tries++) {
      if (tries == 300) throw new Error(`gave up waiting until ${what}`);
      await sleep(100);
    }
  }

  frames(count) { return this.run(count => runFrames(count), count); }
  notice() { return this.run(() => document.querySelector(".notice-board")?.innerText ?? ""); }

  // Where a place in the room is in the window. The sheet covers 850 of the room's units.
  pixelOf(x, y) {
    return this.run((x, y) => {
      const box = document.querySelector("#painting").getBoundingClientRect();
      return { x: box.x + box.width * (0.5 + x / 850), y: box.y + box.height * (0.5 + y / 850) };
    }, x, y);
  }

  mouse(type, pixel) { return this.send("Input.dispatchMouseEvent", { type, ...pixel, button: "left", clickCount: 1 }); }

  async click(label) {
    const pixel = await this.run(label => {
      const box = [...document.querySelectorAll("button")]
        .find(button => (button.ariaLabel ?? button.innerText).trim().startsWith(label)).getBoundingClientRect();
      return { x: box.x + box.width / 2, y: box.y + box.height / 2 };
    }, label);
    await this.mouse("mousePressed", pixel);
    await this.mouse("mouseReleased", pixel);
  }
}

// Opens the page in a fresh browser, in which `prepare` runs first, and hands it to `play`.
export async function withPage({ flags = [], prepare = () => {} }, play) {
  const server = await serveSite(), profile = await mkdtemp(join(tmpdir(), "chromium-"));

  // Root can't have Chromium's sandbox, and only this site's own page is opened.
  const sandbox = process.getuid() == 0 ? ["--no-sandbox"] : [];
  const chromium = spawn(
    process.env.CHROME_PATH ?? "chromium",
    ["--headless", "--remote-debugging-pipe", `--user-data-dir=${profile}`, ...sandbox, ...flags],
    { stdio: ["ignore", "ignore", "ignore", "pipe", "pipe"] },
  );
  const exited = new Promise(resolve => chromium.on("exit", resolve));
  try {
    const send = connect(chromium);
    const { targetId } = await send("Target.createTarget", { url: "about:blank" });
    const { sessionId } = await send("Target.attachToTarget", { targetId, flatten: true });
    const page = new Page((method, params) => send(method, params, sessionId), send);
    await page.send("Page.enable");
    await page.send("Emulation.setDeviceMetricsOverride", { width: 1000, height: 700, deviceScaleFactor: 1, mobile: false });
    await page.send("Page.addScriptToEvaluateOnNewDocument", { source: `(${takeOverFrames})(); (${prepare})();` });
    await page.send("Page.navigate", { url: `http://127.0.0.1:${server.address().port}/` });
    await page.until("the page opens", async () => (await page.notice()).includes("Launch"));
    await page.frames(2);
    return await play(page);
  } finally {
    chromium.kill();
    await exited;
    server.close();
    await rm(profile, { recursive: true, force: true, maxRetries: 10 });
  }
}
