// Opens the built site in Chromium, for what a page test can't see: pixels, high-contrast mode and
// real workers. `stet test --scripts` runs the scripts that use this.
import assert from "node:assert/strict";
import { spawn } from "node:child_process";
import { once } from "node:events";
import { mkdtemp, readFile, rm } from "node:fs/promises";
import { createServer } from "node:http";
import { tmpdir } from "node:os";
import { extname, join } from "node:path";
import { setTimeout as sleep } from "node:timers/promises";

const contentTypes = {
  ".html": "text/html",
  ".js": "text/javascript",
  ".css": "text/css",
  ".svg": "image/svg+xml",
};

const fleet = ["Teranga", "Jàmm", "Gaïndé", "Fatou", "Ndèye"];

// Reads ends such as "Fatou's bow, Teranga's stern" as the holds that a save has.
function readHolds(ends) {
  return ends.split(", ").filter(Boolean).map(text => {
    const [name, end] = text.split("'s ");
    assert.ok(fleet.includes(name) && ["bow", "stern"].includes(end), `${text} isn't an end`);
    return { boat: fleet.indexOf(name), end };
  });
}

// For `setMedia`. A page opens with reduced motion, so that no script has to wait for the boats.
export const fullMotion = { "prefers-reduced-motion": "no-preference" };

export const noNetwork = response => response.destroy();

// Calls `check` with a page, and then closes the browser and the server.
export async function withPage(check) {
  const page = new Page(await mkdtemp(join(tmpdir(), "pirogues-")));
  try {
    await once(page.server.listen(0, "127.0.0.1"), "listening");
    await page.launch();
    await check(page);
  } finally {
    page.sendToBrowser?.("Browser.close").catch(() => {});
    await page.exited;
    page.server.close();
    await rm(page.profile, { recursive: true, force: true, maxRetries: 10 });
  }
}

// Gives a function that calls the DevTools protocol, whose messages each end with a zero byte.
function connect(chromium) {
  const calls = [];
  let unread = "";
  chromium.stdio[4].setEncoding("utf8").on("data", text => {
    const messages = (unread + text).split("\0");
    unread = messages.pop();
    for (const { id, result, error } of messages.map(message => JSON.parse(message))) {
      if (error) calls[id].reject(new Error(error.message));
      else calls[id]?.resolve(result);
    }
  });
  chromium.on("exit", () => calls.forEach(call => call.reject(new Error("Chromium has gone"))));

  return (method, params, sessionId) => new Promise((resolve, reject) => {
    const id = calls.push({ resolve, reject }) - 1;
    chromium.stdio[3].write(JSON.stringify({ id, method, params, sessionId }) + "\0");
  });
}

class Page {
  // While this is set, it's given each response in place of the site.
  fault = null;
  server = createServer(async (request, response) => {
    if (this.fault) return this.fault(response);
    const path = new URL(request.url, "http://localhost").pathname.replace(/\/$/, "/index.html");
    const body = await readFile(join(process.env.SITE, path)).catch(() => null);
    response.writeHead(body ? 200 : 404, { "content-type": contentTypes[extname(path)] ?? "" });
    response.end(body);
  });

  constructor(profile) {
    this.profile = profile;
  }

  async launch() {
    const flags = ["--headless", "--remote-debugging-pipe", `--user-data-dir=${this.profile}`];

    // Chromium has no sandbox for root. It's only ever shown this site.
    if (process.getuid?.() === 0) flags.push("--no-sandbox");

    // It gets a process group of its own, so that a crash can take all of it at once.
    this.chromium = spawn(process.env.CHROME_PATH || "chromium", flags, {
      stdio: ["ignore", "ignore", "ignore", "pipe", "pipe"],
      timeout: 300_000,
      detached: true,
    });
    this.exited = once(this.chromium, "exit");
    const send = this.sendToBrowser = connect(this.chromium);
    const { targetId } = await send("Target.createTarget", { url: "about:blank" });
    const { sessionId } = await send("Target.attachToTarget", { targetId, flatten: true });
    this.send = (method, params) => send(method, params, sessionId);
    await this.send("Page.enable");
    await this.setMedia();
  }

  // Kills the browser, and opens the page again on whatever had reached the disk.
  async crash() {
    process.kill(-this.chromium.pid, "SIGKILL");
    await this.exited;
    await this.launch();
    await this.visit();
  }

  async visit() {
    await this.send("Page.navigate", { url: `http://127.0.0.1:${this.server.address().port}/` });
    await this.waitFor(".tally", "");
  }

  // Loads the page on a saved game, in which each of these ends has been held in turn.
  async open(stage, ends = "", { isHelped = false, ...otherSaves } = {}) {
    const [holds, extras] = [readHolds(ends), { [stage]: { is_helped: isHelped } }];
    const source = Object.entries({ bookmark: { stage, holds, extras }, ...otherSaves })
      .map(([key, value]) => `localStorage.${key} = ${JSON.stringify(JSON.stringify(value))}`)
      .join(";");
    const script = await this.send("Page.addScriptToEvaluateOnNewDocument", { source });
    await this.visit();
    await this.waitFor(".tally", `${holds.length} of`);
    await this.send("Page.removeScriptToEvaluateOnNewDocument", script);
  }

  // Takes media features, as in { "forced-colors": "active" }.
  async setMedia(media = {}) {
    const features = Object.entries({ "prefers-reduced-motion": "reduce", ...media })
      .map(([name, value]) => ({ name, value }));
    await this.send("Emulation.setEmulatedMedia", { features });
  }

  // `fontSize` is the browser's setting.
  async setScreen(width, height, fontSize = 16) {
    const screen = { width, height, deviceScaleFactor: 1, mobile: false };
    await this.send("Emulation.setDeviceMetricsOverride", screen);
    await this.send("Page.setFontSizes", { fontSizes: { standard: fontSize } });
  }

  // Calls a function in the page.
  async run(action, ...values) {
    const { result, exceptionDetails } = await this.send("Runtime.evaluate", {
      expression: `(${action})(...${JSON.stringify(values)})`,
      awaitPromise: true,
      returnByValue: true,
    });
    if (exceptionDetails) throw new Error(result.description);
    return result.value;
  }

  text(selector) {
    return this.run(selector => document.querySelector(selector)?.textContent, selector);
  }

  async waitFor(selector, beginning) {
    const deadline = Date.now() + 60_000;
    while (!(await this.text(selector))?.startsWith(beginning)) {
      if (Date.now() > deadline) {
        throw new Error(`${selector} says "${await this.text(selector)}", and not "${beginning}"`);
      }
      await sleep(20);
    }
  }

  async press(...keys) {
    for (const key of keys) {
      await this.send("Input.dispatchKeyEvent", { type: "keyDown", key });
      await this.send("Input.dispatchKeyEvent", { type: "keyUp", key });
    }
  }
}
