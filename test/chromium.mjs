// Opens the built site in Chromium, for the scripts beside this file. They do what a page test
// can't, such as reading the colors that are painted, or pressing with a finger that has a width.
import { spawn, spawnSync } from "node:child_process";
import { once } from "node:events";
import { existsSync, mkdtempSync, readFileSync } from "node:fs";
import { rm } from "node:fs/promises";
import { createServer } from "node:http";
import { tmpdir } from "node:os";
import { extname, join } from "node:path";

const types = { ".html": "text/html", ".js": "text/javascript", ".css": "text/css" };

function serveSite() {
  return createServer((request, response) => {
    const path = new URL(request.url, "http://127.0.0.1").pathname;
    const file = join(process.env.SITE, path === "/" ? "index.html" : path);
    if (!existsSync(file)) return response.writeHead(404).end();
    response.writeHead(200, { "content-type": types[extname(file)] ?? "text/plain" });
    response.end(readFileSync(file));
  }).listen(0, "127.0.0.1");
}

function startChromium(profile) {
  const names = ["chromium", "chromium-browser", "google-chrome", "chrome-headless-shell"];
  const program = process.env.CHROME_PATH ?? process.env.CHROME
    ?? names.find((name) => !spawnSync(name, ["--version"]).error);
  if (!program) throw new Error("Chromium isn't on the PATH, and CHROME_PATH isn't set.");

  // It only ever loads this site, and its sandbox won't start in a container.
  const flags = ["--headless", "--no-sandbox", "--remote-debugging-pipe", "--disable-background-networking"];
  return spawn(program, [...flags, `--user-data-dir=${profile}`], {
    stdio: ["ignore", "ignore", "ignore", "pipe", "pipe"],
    timeout: 300_000,
  });
}

// Returns a function that sends one DevTools command, and waits for its answer.
function connect(chromium) {
  const waiting = new Map();
  let lastId = 0, unread = "";
  chromium.stdio[4].setEncoding("utf8").on("data", (text) => {
    const messages = (unread + text).split("\0");
    unread = messages.pop();
    for (const message of messages.map((it) => JSON.parse(it))) waiting.get(message.id)?.(message);
  });

  return async (method, params = {}, sessionId) => {
    chromium.stdio[3].write(JSON.stringify({ id: ++lastId, method, params, sessionId }) + "\0");
    const { result, error } = await new Promise((resolve) => waiting.set(lastId, resolve));
    if (error) throw new Error(`${method}: ${error.message}`);
    return result;
  };
}

class Page {
  constructor(send) { this.send = send; }

  // Calls a function in the page. Its arguments and its result go by value.
  async run(code, ...args) {
    const expression = `(${code})(...${JSON.stringify(args)})`;
    const { result, exceptionDetails } =
      await this.send("Runtime.evaluate", { expression, awaitPromise: true, returnByValue: true });
    if (exceptionDetails) throw new Error(exceptionDetails.exception.description);
    return result.value;
  }

  // Waits until the page has been drawn, and whatever fades or slides has come to rest.
  async settle() {
    while (!await this.run(() => document.querySelector("#address") !== null));
    await this.run(async () => {
      for (let frame = 0; frame < 3; frame++) await new Promise(requestAnimationFrame);
      for (const animation of document.getAnimations()) {
        if (animation.effect.getTiming().iterations === Infinity) animation.pause();
        else animation.finish();
      }
    });
  }

  // Clicks the first match whose text begins with `text`, this share of the way across it.
  async click(selector, text = "", across = 0.5) {
    const point = await this.run((selector, text, across) => {
      const found = [...document.querySelectorAll(selector)]
        .find((it) => it.textContent.trim().startsWith(text) && !it.disabled);
      if (!found) throw new Error(`There's no ${selector} that says "${text}".`);
      found.scrollIntoView({ block: "center" });
      const box = found.getBoundingClientRect();
      return { x: box.x + across * box.width, y: box.y + box.height / 2 };
    }, selector, text, across);

    for (const type of ["mousePressed", "mouseReleased"]) {
      await this.send("Input.dispatchMouseEvent", { type, ...point, button: "left", clickCount: 1 });
    }

    await this.send("Input.dispatchMouseEvent", { type: "mouseMoved", x: 0, y: 0 });
    await this.settle();
  }

  // Saving may take a moment, so this waits for the count of moves or of visits to change.
  async changeLog(label) {
    const count = () =>
      this.run(() => [...document.querySelectorAll("#accepted, #visits")].map((it) => it.textContent).join());
    const before = await count();
    await this.click("button", label);
    while (await count() === before) await this.settle();
    await this.settle();
  }

  // Replaces the saved audit with what `change` makes of it, and tells the page as a browser would.
  // Something has to have been saved already, since only the page knows the whole key.
  async saveFromAnotherTab(change) {
    const [key, saved] = await this.run(() => Object.entries(localStorage).find(([key]) => key.endsWith("work")));
    await this.run((key, newValue) => {
      localStorage[key] = newValue;
      dispatchEvent(new StorageEvent("storage", { key, newValue, storageArea: localStorage }));
    }, key, JSON.stringify(change(JSON.parse(saved))));
  }
}

// Runs `check` on town 1, as it first opens.
export async function withPage(check) {
  const [server, profile] = [serveSite(), mkdtempSync(join(tmpdir(), "meters-"))];
  const chromium = startChromium(profile);
  const exited = once(chromium, "exit");
  const send = connect(chromium);
  const visit = async () => {
    const { targetId } = await send("Target.createTarget", { url: "about:blank" });
    const { sessionId } = await send("Target.attachToTarget", { targetId, flatten: true });
    const page = new Page((method, params) => send(method, params, sessionId));
    await page.send("Emulation.setDeviceMetricsOverride", {
      width: 1400, height: 1000, deviceScaleFactor: 1, mobile: false,
    });
    await page.send("Page.navigate", { url: `http://127.0.0.1:${server.address().port}/` });
    await page.settle();
    await check(page);
  };

  try {
    await Promise.race([visit(), exited.then(() => { throw new Error("Chromium stopped."); })]);
  } finally {
    chromium.kill();
    await exited;
    server.close();

    // Its helpers can go on writing there for a moment.
    await rm(profile, { recursive: true, force: true, maxRetries: 10 });
  }
}
