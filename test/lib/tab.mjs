// Opens the built site in Chromium, for what a page test can't see or would take minutes to do.
import { spawn } from "node:child_process";
import { once } from "node:events";
import { mkdtemp, readFile, rm } from "node:fs/promises";
import { createServer } from "node:http";
import { tmpdir } from "node:os";
import { extname, join } from "node:path";

const types = { ".html": "text/html", ".js": "text/javascript", ".css": "text/css" };
const timeLimit = 240_000;

export const countsHeader =
  "system,browser,reader,task,devices,tester,sign_ins,failures,build,fixed_in";

export async function withTab(test) {
  const server = createServer(async (request, response) => {
    const path = request.url === "/" ? "index.html" : request.url;
    const body = await readFile(join(process.env.SITE, path)).catch(() => null);
    response.writeHead(body ? 200 : 404, { "content-type": types[extname(path)] ?? "text/plain" });
    response.end(body);
  });
  await once(server.listen(0, "127.0.0.1"), "listening");

  const profile = await mkdtemp(join(tmpdir(), "pilot-"));
  const chromium = spawn(
    process.env.CHROME_PATH ?? "chromium",
    ["--headless", "--no-sandbox", "--remote-debugging-pipe", `--user-data-dir=${profile}`],
    { stdio: ["ignore", "ignore", "ignore", "pipe", "pipe"], timeout: timeLimit },
  );
  const exited = once(chromium, "exit");
  const send = connect(chromium);

  try {
    const { targetId } = await send("Target.createTarget", { url: "about:blank" });
    const { sessionId } = await send("Target.attachToTarget", { targetId, flatten: true });
    const tab = new Tab((method, params) => send(method, params, sessionId));
    await tab.visit(`http://127.0.0.1:${server.address().port}/`);
    await test(tab);
  } finally {
    send("Browser.close").catch(() => {});
    await exited;
    server.close();
    await rm(profile, { recursive: true, maxRetries: 10 });
  }
}

// Returns a function that sends one command of the DevTools protocol, and waits for its answer.
function connect(chromium) {
  const [input, output] = chromium.stdio.slice(3);
  const waiting = new Map();
  let lastId = 0, unread = "";

  output.setEncoding("utf8").on("data", (chunk) => {
    const messages = (unread + chunk).split("\0");
    unread = messages.pop();
    for (const { id, result, error } of messages.map((it) => JSON.parse(it))) {
      if (error) waiting.get(id)?.reject(new Error(error.message));
      else waiting.get(id)?.resolve(result);
      waiting.delete(id);
    }
  });
  input.on("error", () => {});
  const stopped = once(chromium, "exit").then(() => Promise.reject(new Error("Chromium stopped")));

  return (method, params, sessionId) => new Promise((resolve, reject) => {
    stopped.catch(reject);
    waiting.set(++lastId, { resolve, reject });
    input.write(`${JSON.stringify({ id: lastId, method, params, sessionId })}\0`);
  });
}

class Tab {
  constructor(send) {
    this.send = send;
  }

  async visit(url) {
    const screen = { width: 1440, height: 900, deviceScaleFactor: 1, mobile: false };
    await this.send("Emulation.setDeviceMetricsOverride", screen);
    await this.send("Page.navigate", { url });
    await this.waitFor("h1");
  }

  // Calls a function in the page, so it can only use its own arguments.
  async run(code, ...args) {
    const { result, exceptionDetails } = await this.send("Runtime.evaluate", {
      expression: `(${code})(...${JSON.stringify(args)})`,
      awaitPromise: true,
      returnByValue: true,
    });
    if (exceptionDetails) throw new Error(exceptionDetails.exception.description);
    return result.value;
  }

  async waitFor(selector, text = "") {
    while (!(await this.texts(selector)).some((it) => it.includes(text))) {
      await new Promise((resolve) => setTimeout(resolve, 20));
    }
  }

  texts(selector) {
    return this.run(
      (selector) => [...document.querySelectorAll(selector)].map((it) => it.textContent),
      selector,
    );
  }

  // Clicks the first match that has this text in it.
  click(selector, text = "") {
    return this.run(async (selector, text) => {
      [...document.querySelectorAll(selector)].find((it) => it.textContent.includes(text)).click();
      await new Promise((resolve) => setTimeout(resolve));
    }, selector, text);
  }

  // Switches to another kind of display, with no colors left halfway through a change.
  async show({ media = "screen", forcedColors = "none", scheme = "light" }) {
    const features = [
      { name: "forced-colors", value: forcedColors },
      { name: "prefers-color-scheme", value: scheme },
    ];
    await this.send("Emulation.setEmulatedMedia", { media, features });
    await this.run(() => document.getAnimations().forEach((it) => it.finish()));
  }

  type(selector, text) {
    return this.run((selector, text) => {
      const field = document.querySelector(selector);
      field.value = text;
      field.dispatchEvent(new Event("input", { bubbles: true }));
    }, selector, text);
  }

  // Gives a file to the dialog that's open.
  offerFile(name, text) {
    return this.run((name, text) => {
      const chosen = new DataTransfer();
      chosen.items.add(new File([text], name));
      const field = document.querySelector("input[type=file]");
      field.files = chosen.files;
      field.dispatchEvent(new Event("change", { bubbles: true }));
    }, name, text);
  }

  // The same, and waits until it's taken or refused.
  async chooseFile(name, text) {
    await this.offerFile(name, text);
    await this.waitFor("dialog .alert, body:not(:has(dialog))");
  }
}
