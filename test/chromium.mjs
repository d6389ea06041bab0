// Serves the built site on the loopback address, and drives it in a headless Chromium.
import { spawn, spawnSync } from "node:child_process";
import { once } from "node:events";
import { mkdtempSync, rmSync, writeFileSync } from "node:fs";
import { readFile } from "node:fs/promises";
import { createServer } from "node:http";
import { tmpdir } from "node:os";
import { extname, join } from "node:path";

const types = { ".html": "text/html", ".js": "text/javascript", ".css": "text/css" };

async function serve(request, response) {
  const { pathname } = new URL(request.url, "http://site");
  const file = join(process.env.SITE, pathname === "/" ? "index.html" : pathname);
  const body = await readFile(file).catch(() => null);
  response.writeHead(body ? 200 : 404, { "content-type": types[extname(file)] ?? "text/plain" });
  response.end(body);
}

function findChromium() {
  const { CHROME, CHROME_PATH, SKIP_FILE } = process.env;
  const names = [CHROME, CHROME_PATH, "chrome-headless-shell", "chromium", "google-chrome"];
  const found = names.find(name => name && spawnSync(name, ["--version"]).status === 0);
  if (found) return found;
  writeFileSync(SKIP_FILE, "Chromium wasn't found.");
  process.exit(0);
}

// Returns a function that sends one command of the DevTools protocol, and gives its result.
function connect(browser) {
  const waiting = new Map();
  let lastId = 0, unread = "";
  browser.stdio[4].setEncoding("utf8").on("data", text => {
    const messages = (unread + text).split("\0");
    unread = messages.pop();
    for (const message of messages.map(json => JSON.parse(json))) waiting.get(message.id)?.(message);
  });

  return (method, params = {}, sessionId) => new Promise((resolve, reject) => {
    waiting.set(++lastId, ({ result, error }) => error ? reject(Error(error.message)) : resolve(result));
    browser.stdio[3].write(JSON.stringify({ id: lastId, method, params, sessionId }) + "\0");
  });
}

// Calls `use` with a function that opens the page with nothing saved, after running `setUp` in it.
export async function withChromium(setUp, use) {
  const program = findChromium(), profile = mkdtempSync(join(tmpdir(), "lodge-"));
  const server = createServer(serve).listen(0, "127.0.0.1");
  await once(server, "listening");

  // Chromium can't start its own sandbox as root. It only opens this site.
  const flags = ["--headless", "--remote-debugging-pipe", `--user-data-dir=${profile}`];
  if (process.getuid?.() === 0) flags.push("--no-sandbox");
  const stdio = ["ignore", "ignore", "ignore", "pipe", "pipe"];
  const browser = spawn(program, flags, { stdio, timeout: 240_000 });
  const exited = once(browser, "exit"), send = connect(browser);
  server.unref();

  async function openPage() {
    const { browserContextId } = await send("Target.createBrowserContext");
    const { targetId } = await send("Target.createTarget", { url: "about:blank", browserContextId });
    const { sessionId } = await send("Target.attachToTarget", { targetId, flatten: true });
    const command = (method, params) => send(method, params, sessionId);
    await command("Page.enable");
    await command("Emulation.setTimezoneOverride", { timezoneId: "UTC" });
    await command("Emulation.setLocaleOverride", { locale: "en-US" });
    await command("Page.addScriptToEvaluateOnNewDocument", { source: `(${setUp})()` });
    await command("Page.navigate", { url: `http://127.0.0.1:${server.address().port}/` });

    return {
      // Runs a function in the page, and gives its result.
      async run(work) {
        const call = { expression: `(${work})()`, awaitPromise: true, returnByValue: true };
        const { result, exceptionDetails } = await command("Runtime.evaluate", call);
        if (exceptionDetails) throw Error(exceptionDetails.exception.description);
        return result.value;
      },
      close: () => send("Target.disposeBrowserContext", { browserContextId }),
    };
  }

  try {
    await use(openPage);
  } finally {
    await send("Browser.close");
    await exited;
    rmSync(profile, { recursive: true, force: true, maxRetries: 5 });
  }
}
