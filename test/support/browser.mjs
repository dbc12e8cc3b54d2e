// Opens the built site in Chromium, with settings that Stet's own tabs lack, such as forced colors.
import { spawn } from "node:child_process";
import { once } from "node:events";
import { mkdtemp, readFile, rm } from "node:fs/promises";
import { createServer } from "node:http";
import { tmpdir } from "node:os";
import { extname, join } from "node:path";

const types = { ".html": "text/html", ".js": "text/javascript", ".svg": "image/svg+xml" };

// The browser itself acts on these keys only if they come with their codes.
const keyCodes = { Tab: 9, Enter: 13, Escape: 27 };

async function serve(site) {
  const server = createServer(async (request, response) => {
    const path = new URL(request.url, "http://localhost").pathname.replace(/\/$/, "/index.html");
    const body = await readFile(join(site, path)).catch(() => null);
    response.writeHead(body ? 200 : 404, { "content-type": types[extname(path)] ?? "text/plain" });
    response.end(body);
  });
  await once(server.listen(0, "127.0.0.1"), "listening");
  return server;
}

// Returns a function that sends a DevTools command. Each message on the pipes ends with a zero.
function connect(chromium) {
  const waiting = new Map();
  let sent = 0, unread = "";
  chromium.stdio[4].setEncoding("utf8").on("data", text => {
    const messages = (unread + text).split("\0");
    unread = messages.pop();
    for (const reply of messages.map(message => JSON.parse(message))) waiting.get(reply.id)?.(reply);
  });

  return async (method, params = {}, sessionId) => {
    const id = ++sent;
    chromium.stdio[3].write(JSON.stringify({ id, method, params, sessionId }) + "\0");
    const reply = await new Promise(resolve => waiting.set(id, resolve));
    if (reply.error) throw new Error(`${method}: ${reply.error.message}`);
    return reply.result;
  };
}

// `use` gets a function that opens a tab, with nothing saved.
export async function withBrowser(site, use) {
  const server = await serve(site);
  const profile = await mkdtemp(join(tmpdir(), "window-blinds-"));
  const flags = ["--headless", "--remote-debugging-pipe", `--user-data-dir=${profile}`];
  if (process.env.STET_NO_BROWSER_SANDBOX === "1") flags.push("--no-sandbox");
  const chromium = spawn(process.env.CHROME_PATH ?? process.env.CHROME ?? "chromium", flags, {
    stdio: ["ignore", "ignore", "ignore", "pipe", "pipe"],
    timeout: 600_000,
  });

  const ended = once(chromium, "exit");
  const send = connect(chromium);
  const origin = `http://127.0.0.1:${server.address().port}`;
  try {
    await Promise.race([
      use((address, device) => openTab(send, origin + address, device)),
      ended.then(() => Promise.reject(new Error("Chromium stopped early"))),
    ]);
  } finally {
    server.close();
    send("Browser.close");
    await ended;
    await rm(profile, { recursive: true, force: true, maxRetries: 5 });
  }
}

async function openTab(sendToBrowser, url, device) {
  const { scheme = "light", forcedColors, width = 1280, height = 900, fontSize = 16, touch = false } = device;
  const { browserContextId } = await sendToBrowser("Target.createBrowserContext");
  const { targetId } = await sendToBrowser("Target.createTarget", { url: "", browserContextId });
  const { sessionId } = await sendToBrowser("Target.attachToTarget", { targetId, flatten: true });
  const send = (method, params) => sendToBrowser(method, params, sessionId);

  // Runs a function in the page.
  async function run(code, ...values) {
    const expression = `(${code})(...${JSON.stringify(values)})`;
    const { result, exceptionDetails } =
      await send("Runtime.evaluate", { expression, awaitPromise: true, returnByValue: true });
    if (exceptionDetails) throw new Error(exceptionDetails.exception.description);
    return result.value;
  }

  const settle = () => run(() => new Promise(done => requestAnimationFrame(() => setTimeout(done))));
  const boxes = selector => run(
    selector => [...document.querySelectorAll(selector)].map(it => it.getBoundingClientRect().toJSON()),
    selector,
  );

  async function resize(width, height) {
    await send("Emulation.setDeviceMetricsOverride", { width, height, deviceScaleFactor: 1, mobile: touch });
  }

  await resize(width, height);
  await send("Emulation.setTouchEmulationEnabled", { enabled: touch });
  await send("Page.setFontSizes", { fontSizes: { standard: fontSize } });
  await send("Emulation.setFocusEmulationEnabled", { enabled: true });
  await send("Emulation.setEmulatedMedia", {
    features: [
      { name: "forced-colors", value: forcedColors ? "active" : "none" },
      { name: "prefers-color-scheme", value: scheme },
      { name: "prefers-reduced-motion", value: "reduce" },
    ],
  });
  await send("Page.navigate", { url });
  while ((await boxes(".desk")).length === 0) await settle();

  async function point(x, y) {
    await send("Input.dispatchMouseEvent", { type: "mouseMoved", x, y });
    await settle();
  }

  return {
    run,
    boxes,
    resize,
    close: () => sendToBrowser("Target.disposeBrowserContext", { browserContextId }),

    // The browser's own focus() leaves a control where it is if any of it shows.
    focus: selector => run(selector => {
      const it = document.querySelector(selector);
      it.focus();
      it.scrollIntoView({ block: "nearest", inline: "nearest" });
    }, selector),

    async hover(selector) {
      const [box] = await boxes(selector);
      await point(box.x + box.width / 2, box.y + box.height / 2);
    },

    // The pointer is taken away afterward, so that nothing is marked just for being under it.
    async click(selector) {
      const [box] = await boxes(selector);
      const at = { x: box.x + box.width / 2, y: box.y + box.height / 2, button: "left", clickCount: 1 };
      await send("Input.dispatchMouseEvent", { type: "mousePressed", ...at });
      await send("Input.dispatchMouseEvent", { type: "mouseReleased", ...at });
      await point(0, 0);
    },

    // Takes a key's name, as in "h", "Enter" or "ctrl+shift+z".
    async press(keys) {
      const [key, ...held] = keys.split("+").reverse();
      const modifiers = (held.includes("ctrl") ? 2 : 0) + (held.includes("shift") ? 8 : 0);
      const event = { key, modifiers, windowsVirtualKeyCode: keyCodes[key] };
      await send("Input.dispatchKeyEvent", { type: "keyDown", ...event, text: key === "Enter" ? "\r" : "" });
      await send("Input.dispatchKeyEvent", { type: "keyUp", ...event });
      await settle();
    },

    // A PNG of the box, or else of the whole window.
    async screenshot(box) {
      const clip = box && { x: box.x, y: box.y, width: box.width, height: box.height, scale: 1 };
      const { data } = await send("Page.captureScreenshot", { clip, optimizeForSpeed: true });
      return Buffer.from(data, "base64");
    },
  };
}
