// Opens the built site in a Chromium whose canvas is on the GPU, and drives it through DevTools.
import { spawn } from "node:child_process";
import { once } from "node:events";
import { mkdtempSync, readFileSync, rmSync } from "node:fs";
import { createServer } from "node:http";
import { tmpdir } from "node:os";
import { extname, join } from "node:path";

const flags = [
  "--headless", "--remote-debugging-pipe", "--window-size=800,740",
  // This is a GPU that's drawn in software, and is started again however often it crashes.
  "--enable-gpu", "--use-angle=swiftshader", "--enable-unsafe-swiftshader",
  "--ignore-gpu-blocklist", "--disable-gpu-process-crash-limit",
  // A hidden tab's canvases go to sleep at once, and not some minutes later.
  "--enable-features=Canvas2DHibernation", "--disable-features=Canvas2DHibernationDefer",
  // Root can't have the sandbox.
  ...(process.getuid() === 0 ? ["--no-sandbox"] : []),
];

const types = { ".html": "text/html", ".js": "text/javascript", ".svg": "image/svg+xml" };

async function serve(site) {
  const server = createServer((request, reply) => {
    const file = join(site, request.url === "/" ? "index.html" : request.url);
    reply.setHeader("content-type", types[extname(file)] ?? "text/plain");
    reply.end(readFileSync(file));
  });
  await once(server.listen(0, "127.0.0.1"), "listening");
  return server;
}

// Returns a function that sends a DevTools command, and waits for its answer.
function connect(chromium) {
  const waiting = new Map();
  let unread = "";
  chromium.stdio[4].setEncoding("utf8").on("data", text => {
    const messages = (unread + text).split("\0");
    unread = messages.pop();
    for (const message of messages.map(it => JSON.parse(it))) waiting.get(message.id)?.(message);
  });

  return async (method, params = {}, sessionId) => {
    const id = waiting.size + 1;
    chromium.stdio[3].write(JSON.stringify({ id, method, params, sessionId }) + "\0");
    const { result, error } = await new Promise(answer => waiting.set(id, answer));
    if (error) throw new Error(`${method}: ${error.message}`);
    return result;
  };
}

// `prepare` runs in the page before the page's own script, and `use` is given the tab.
export async function withTab(prepare, use) {
  const server = await serve(process.env.SITE);
  const profile = mkdtempSync(join(tmpdir(), "singing-"));
  const program = process.env.CHROME_PATH ?? "chromium";
  const chromium = spawn(program, [...flags, `--user-data-dir=${profile}`], {
    stdio: ["ignore", "ignore", "ignore", "pipe", "pipe"],
  });
  const browser = connect(chromium);

  try {
    const { targetId } = await browser("Target.createTarget", { url: "about:blank" });
    const { sessionId } = await browser("Target.attachToTarget", { targetId, flatten: true });
    const send = (method, params) => browser(method, params, sessionId);

    // Calls a function in the page.
    async function run(code, ...values) {
      const { result, exceptionDetails } = await send("Runtime.evaluate", {
        expression: `(${code})(...${JSON.stringify(values)})`,
        awaitPromise: true,
        returnByValue: true,
      });
      if (exceptionDetails) throw new Error(result.description);
      return result.value;
    }

    async function load() {
      await send("Page.navigate", { url: `http://127.0.0.1:${server.address().port}/` });
      await run(async () => {
        while (!document.querySelector("canvas")) await new Promise(requestAnimationFrame);
      });
    }

    await send("Page.enable");
    await send("Page.addScriptToEvaluateOnNewDocument", { source: `(${prepare})()` });
    await load();
    await use({ browser, send, run, load });
  } finally {
    await Promise.all([once(chromium, "exit"), browser("Browser.close")]);
    server.close();
    rmSync(profile, { recursive: true, force: true, maxRetries: 5 });
  }
}
