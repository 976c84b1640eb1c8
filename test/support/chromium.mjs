// Opens the built site in Chromium, for what test_tabs can't set up.
import { spawn, spawnSync } from "node:child_process";
import { once } from "node:events";
import { mkdtempSync, readFileSync, rmSync, writeFileSync } from "node:fs";
import { createServer } from "node:http";
import { tmpdir } from "node:os";
import { extname, join } from "node:path";

const types = { ".html": "text/html", ".js": "text/javascript", ".css": "text/css" };

function findChromium() {
  const names = [process.env.CHROME_PATH, process.env.CHROME, "chromium", "google-chrome"];
  const found = names.find((name) => name && spawnSync(name, ["--version"]).status === 0);
  if (found) return found;
  writeFileSync(process.env.SKIP_FILE, "Chromium wasn't found.");
  process.exit(0);
}

async function serveSite() {
  const server = createServer((request, response) => {
    const { pathname } = new URL(request.url, "http://127.0.0.1");
    const file = join(process.env.SITE, pathname === "/" ? "index.html" : pathname);
    try {
      const body = readFileSync(file);
      response.writeHead(200, { "content-type": types[extname(file)] ?? "image/svg+xml" }).end(body);
    } catch {
      response.writeHead(404).end();
    }
  });
  await once(server.listen(0, "127.0.0.1"), "listening");
  return server;
}

// Returns a function that sends one DevTools command, and waits for its answer.
function connect(browser) {
  const waiting = new Map();
  let unread = "";
  let lastId = 0;
  browser.stdio[4].setEncoding("utf8").on("data", (chunk) => {
    const messages = (unread + chunk).split("\0");
    unread = messages.pop();
    for (const message of messages.map((text) => JSON.parse(text))) waiting.get(message.id)?.(message);
  });

  return async (method, params = {}, sessionId) => {
    const id = ++lastId;
    browser.stdio[3].write(`${JSON.stringify({ id, method, params, sessionId })}\0`);
    const { result, error } = await new Promise((resolve) => waiting.set(id, resolve));
    if (error) throw new Error(`${method}: ${error.message}`);
    return result;
  };
}

// Calls `use` with a tab, whose `run` calls a function in the page. Chromium is given five minutes.
export async function withTab(use) {
  const chromium = findChromium();
  const server = await serveSite();
  const profile = mkdtempSync(join(tmpdir(), "best-fit-"));
  const flags = ["--headless", "--remote-debugging-pipe", `--user-data-dir=${profile}`];

  // Chromium won't start as root with its own sandbox.
  if (process.getuid?.() === 0) flags.push("--no-sandbox");
  const stdio = ["ignore", "ignore", "pipe", "pipe", "pipe"];
  const browser = spawn(chromium, flags, { stdio, timeout: 300_000 });

  // Its helper processes share its standard error, which only closes once they've all ended.
  browser.stderr.resume();
  const ended = once(browser, "close");

  async function drive() {
    const command = connect(browser);
    const { targetId } = await command("Target.createTarget", { url: "about:blank" });
    const { sessionId } = await command("Target.attachToTarget", { targetId, flatten: true });
    const send = (method, params) => command(method, params, sessionId);

    async function run(code, ...values) {
      const expression = `(${code})(...${JSON.stringify(values)})`;
      const answer = await send("Runtime.evaluate", { expression, awaitPromise: true, returnByValue: true });
      if (answer.exceptionDetails) throw new Error(answer.exceptionDetails.exception.description);
      return answer.result.value;
    }

    await send("Page.navigate", { url: `http://127.0.0.1:${server.address().port}/` });
    while (!(await run(() => document.querySelector("#workbench td") !== null))) {
      await new Promise((resolve) => setTimeout(resolve, 100));
    }

    await use({ send, run });
  }

  try {
    await Promise.race([drive(), ended.then(() => Promise.reject(new Error("Chromium ended early.")))]);
  } finally {
    browser.kill();
    await ended;
    server.closeAllConnections();
    server.close();
    rmSync(profile, { recursive: true, force: true, maxRetries: 10 });
  }
}
