// Opens the built site in a Chromium whose GPU process draws the canvases, and drives it through
// DevTools. Stet's page tests can't reset a 2D canvas's graphics.
import { spawn } from "node:child_process";
import { once } from "node:events";
import { mkdtempSync, readFile, rmSync } from "node:fs";
import { createServer } from "node:http";
import { tmpdir } from "node:os";
import { extname, join } from "node:path";

const longestSessionMs = 240_000;

const contentTypes = {
  ".html": "text/html",
  ".js": "text/javascript",
  ".css": "text/css",
  ".svg": "image/svg+xml",
};

const flags = [
  "--headless",
  "--remote-debugging-pipe",
  "--use-angle=swiftshader",
  "--enable-unsafe-swiftshader",
  "--ignore-gpu-blocklist",
  "--enable-gpu-rasterization",
  // Chromium won't start as root with its sandbox on.
  ...(process.getuid?.() === 0 ? ["--no-sandbox"] : []),
];

// This runs in the page. Frames keep coming, but their clock moves only during `passTime`.
function holdClock() {
  const realFrame = requestAnimationFrame.bind(window);
  let now = 0;
  window.requestAnimationFrame = callback => realFrame(() => callback(now));
  window.passTime = async seconds => {
    for (let quarter = 0; quarter < 4 * seconds; quarter++) {
      await new Promise(realFrame);
      now += 250;
    }

    for (let frame = 0; frame < 3; frame++) await new Promise(realFrame);
  };
}

async function serve(folder) {
  const server = createServer((request, response) => {
    const file = join(folder, request.url === "/" ? "index.html" : request.url);
    readFile(file, (error, body) => {
      if (error) return response.writeHead(404).end();
      response.writeHead(200, { "content-type": contentTypes[extname(file)] }).end(body);
    });
  });

  await once(server.listen(0, "127.0.0.1"), "listening");
  return server;
}

// Returns a function that sends one DevTools command, and waits for its result.
function connect(chromium) {
  const waiting = new Map();
  let unread = "";
  chromium.stdio[4].setEncoding("utf8").on("data", text => {
    const messages = (unread + text).split("\0");
    unread = messages.pop();
    for (const reply of messages.map(message => JSON.parse(message))) waiting.get(reply.id)?.(reply);
  });

  return (method, params = {}, sessionId = undefined) =>
    new Promise((resolve, reject) => {
      const id = waiting.size + 1;
      waiting.set(id, ({ error, result }) =>
        error ? reject(new Error(`${method}: ${error.message}`)) : resolve(result),
      );
      chromium.on("exit", () => reject(new Error(`Chromium exited during ${method}`)));
      chromium.stdio[3].write(JSON.stringify({ id, method, params, sessionId }) + "\0");
    });
}

async function openPage(send, address, width, height) {
  const { targetId } = await send("Target.createTarget", { url: "about:blank" });
  const { sessionId } = await send("Target.attachToTarget", { targetId, flatten: true });
  const tell = (method, params) => send(method, params, sessionId);
  const metrics = { width, height, deviceScaleFactor: 1, mobile: false };
  await tell("Page.enable");
  await tell("Emulation.setDeviceMetricsOverride", metrics);
  await tell("Page.addScriptToEvaluateOnNewDocument", { source: `(${holdClock})()` });
  await tell("Page.navigate", { url: address });

  // Calls a function in the page, and returns what that does.
  async function run(code, ...values) {
    const expression = `(${code})(...${JSON.stringify(values)})`;
    const reply = await tell("Runtime.evaluate", { expression, awaitPromise: true, returnByValue: true });
    if (reply.exceptionDetails) throw new Error(reply.exceptionDetails.exception.description);
    return reply.result.value;
  }

  const wait = seconds => run(seconds => passTime(seconds), seconds);
  while (!(await run(() => document.querySelector("canvas") !== null)));
  await wait(0);

  return {
    run,
    wait,
    async click(label) {
      await run(label => {
        const buttons = [...document.querySelectorAll("button")];
        buttons.find(button => (button.ariaLabel ?? button.textContent) === label).click();
      }, label);
      await wait(0);
    },
    // Crashes the GPU process, as a driver's restart would, and waits until each canvas is restored.
    async resetGraphics() {
      await run(() => {
        window.restorations = [...document.querySelectorAll("canvas")].map(
          canvas => new Promise(resolve => canvas.addEventListener("contextrestored", resolve)),
        );
      });
      await send("Browser.crashGpuProcess");
      await run(async () => void (await Promise.all(restorations)));
      await wait(0);
    },
  };
}

// Each session has a Chromium of its own, since one that has crashed a few times gives up its GPU.
export async function withPage(width, height, use) {
  const server = await serve(process.env.SITE);
  const profile = mkdtempSync(join(tmpdir(), "parade-"));
  const program = process.env.CHROME_PATH ?? process.env.CHROME ?? "chromium";
  const chromium = spawn(program, [...flags, `--user-data-dir=${profile}`], {
    stdio: ["ignore", "ignore", "pipe", "pipe", "pipe"],
    timeout: longestSessionMs,
  }).setMaxListeners(0);

  // Its helpers write to the profile until they end, which is when its standard error closes.
  const exited = once(chromium.stderr.resume(), "close");

  try {
    const address = `http://127.0.0.1:${server.address().port}/`;
    return await use(await openPage(connect(chromium), address, width, height));
  } finally {
    chromium.kill();
    await exited;
    server.close();
    rmSync(profile, { recursive: true, force: true, maxRetries: 10 });
  }
}
