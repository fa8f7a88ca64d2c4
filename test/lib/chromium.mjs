// Serves the built site on the loopback address, and drives it in Chromium.
import { spawn } from "node:child_process";
import { once } from "node:events";
import fs from "node:fs";
import http from "node:http";
import os from "node:os";
import path from "node:path";

const types = { ".html": "text/html", ".js": "text/javascript", ".css": "text/css" };

function serve(request, response) {
  const file = path.join(process.env.SITE, request.url === "/" ? "index.html" : request.url);
  if (!fs.existsSync(file)) return response.writeHead(404).end();
  response.writeHead(200, { "content-type": types[path.extname(file)] ?? "text/plain" });
  response.end(fs.readFileSync(file));
}

// Returns a function that sends a command of the DevTools protocol, and waits for its result.
function connect(browser) {
  const waiting = new Map();
  let sent = 0, unread = "";
  browser.stdio[4].setEncoding("utf8").on("data", text => {
    const messages = (unread + text).split("\0");
    unread = messages.pop();
    for (const reply of messages.map(JSON.parse)) waiting.get(reply.id)?.(reply);
  });

  return async (method, params, sessionId) => {
    browser.stdio[3].write(JSON.stringify({ id: ++sent, method, params, sessionId }) + "\0");
    const { result, error } = await new Promise(resolve => waiting.set(sent, resolve));
    if (error) throw new Error(`${method}: ${error.message}`);
    return result;
  };
}

export async function withTab(steps) {
  const server = http.createServer(serve).listen(0, "127.0.0.1");
  await once(server, "listening");
  const profile = fs.mkdtempSync(path.join(os.tmpdir(), "chromium-"));
  const flags = ["--headless", "--remote-debugging-pipe", `--user-data-dir=${profile}`];

  // Chromium won't start as root with its own sandbox.
  if (process.getuid() === 0) flags.push("--no-sandbox");
  const browser = spawn(process.env.CHROME_PATH || "chromium", flags, {
    stdio: ["ignore", "ignore", "ignore", "pipe", "pipe"],
    timeout: 300_000,
  });

  const closed = once(browser, "close");
  const sendToBrowser = connect(browser);
  server.unref();
  try {
    const { targetId } = await sendToBrowser("Target.createTarget", { url: "about:blank" });
    const { sessionId } = await sendToBrowser("Target.attachToTarget", { targetId, flatten: true });
    const send = (method, params) => sendToBrowser(method, params, sessionId);

    // Calls a function in the page, and returns its result once the page has been drawn again.
    async function run(inPage, ...values) {
      const { result, exceptionDetails } = await send("Runtime.evaluate", {
        expression: `(async () => {
          const result = await (${inPage})(...${JSON.stringify(values)});
          for (const _ of [1, 2]) await new Promise(requestAnimationFrame);
          return result;
        })()`,
        awaitPromise: true,
        returnByValue: true,
      });
      if (exceptionDetails) throw new Error(exceptionDetails.exception.description);
      return result.value;
    }

    async function load() {
      await send("Page.navigate", { url: `http://127.0.0.1:${server.address().port}/` });
      await run(async () => {
        while (!document.querySelector("main")) await new Promise(requestAnimationFrame);
      });
    }

    const click = label => run(label => {
      const isNamed = it => (it.ariaLabel ?? it.textContent.trim()) === label;
      [...document.querySelectorAll("button, [role=option]")].find(isNamed).click();
    }, label);

    const window = { width: 1366, height: 1000, deviceScaleFactor: 1, mobile: false };
    await send("Emulation.setDeviceMetricsOverride", window);
    await send("Emulation.setFocusEmulationEnabled", { enabled: true });
    await load();
    await steps({ send, run, load, click });
  } finally {
    sendToBrowser("Browser.close");
    await closed;
    fs.rmSync(profile, { recursive: true, maxRetries: 5 });
  }
}
