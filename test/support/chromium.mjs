// Serves the built site on the loopback address, and drives Chromium over its debugging pipe.
import { spawn, spawnSync } from "node:child_process";
import { once } from "node:events";
import { mkdtemp, readFile, rm } from "node:fs/promises";
import { createServer } from "node:http";
import { tmpdir } from "node:os";
import { extname, join } from "node:path";

const types = { ".html": "text/html", ".js": "text/javascript", ".css": "text/css" };

async function serve(folder) {
  const server = createServer(async (request, response) => {
    const { pathname } = new URL(request.url, "http://127.0.0.1");
    const file = join(folder, pathname === "/" ? "index.html" : pathname);
    const body = await readFile(file).catch(() => undefined);
    response.writeHead(body ? 200 : 404, { "content-type": types[extname(file)] ?? "text/plain" });
    response.end(body);
  });

  await once(server.listen(0, "127.0.0.1"), "listening");
  return server;
}

function findChromium() {
  const { CHROME_PATH, CHROME } = process.env;
  const names = [CHROME_PATH, CHROME, "chromium", "chromium-browser", "google-chrome"];
  const found = names.find((name) => name && !spawnSync(name, ["--version"]).error);
  if (!found) throw new Error("Chromium wasn't found on PATH or at CHROME_PATH.");
  return found;
}

// Returns a function that sends one command, and waits for its result.
function connect(child) {
  const waiting = new Map();
  let lastId = 0, unread = "";
  child.stdio[4].setEncoding("utf8").on("data", (text) => {
    const messages = (unread + text).split("\0");
    unread = messages.pop();
    for (const message of messages.map((it) => JSON.parse(it))) waiting.get(message.id)?.(message);
  });

  child.on("exit", () => waiting.forEach((answer) => answer({ error: "Chromium has gone." })));
  return async (method, params = {}, sessionId) => {
    const id = ++lastId;
    child.stdio[3].write(JSON.stringify({ id, method, params, sessionId }) + "\0");
    const { result, error } = await new Promise((answer) => waiting.set(id, answer));
    if (error) throw new Error(`${method}: ${JSON.stringify(error)}`);
    return result;
  };
}

// `prelude` is a script that runs in each page before the page's own.
export async function openSite(folder, prelude) {
  const server = await serve(folder);
  const profile = await mkdtemp(join(tmpdir(), "gong-"));

  // Chromium's own sandbox can't start in most containers, and it only ever loads our site.
  const flags = ["--headless", "--no-sandbox", "--disable-background-networking"];
  const child = spawn(
    findChromium(),
    [...flags, "--remote-debugging-pipe", `--user-data-dir=${profile}`],
    { stdio: ["ignore", "ignore", "ignore", "pipe", "pipe"] },
  );

  const send = connect(child);

  // Calls `steps` with a newly opened page that has nothing saved, and returns its result. `device`
  // has the commands that set the browser up, and their parameters.
  async function withPage(device, steps) {
    const { browserContextId } = await send("Target.createBrowserContext");
    const tab = await send("Target.createTarget", { url: "about:blank", browserContextId });
    const { sessionId } = await send("Target.attachToTarget", { ...tab, flatten: true });
    const page = {
      send: (method, params) => send(method, params, sessionId),

      // Calls a function inside the page.
      async run(inside, ...args) {
        const expression = `listener.ready.then(() => (${inside})(...${JSON.stringify(args)}))`;
        const { result, exceptionDetails } =
          await page.send("Runtime.evaluate", { expression, awaitPromise: true, returnByValue: true });

        if (exceptionDetails) throw new Error(exceptionDetails.exception.description);
        return result.value;
      },
    };

    try {
      for (const [method, params] of Object.entries(device)) await page.send(method, params);
      await page.send("Page.enable");
      await page.send("Page.addScriptToEvaluateOnNewDocument", { source: prelude });
      await page.send("Page.navigate", { url: `http://127.0.0.1:${server.address().port}` });
      return await steps(page);
    } finally {
      await send("Target.disposeBrowserContext", { browserContextId });
    }
  }

  return {
    withPage,
    inPage: (inside, ...args) => withPage({}, (page) => page.run(inside, ...args)),

    async close() {
      await Promise.all([once(child, "exit"), send("Browser.close").catch(() => {})]);
      server.close();
      await rm(profile, { recursive: true, force: true, maxRetries: 10 });
    },
  };
}
