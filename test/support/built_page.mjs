// Opens the built page in Chromium on the real clock, which a page test doesn't have.
import { spawn } from "node:child_process";
import { once } from "node:events";
import { mkdtemp, readFile, rm } from "node:fs/promises";
import { createServer } from "node:http";
import { tmpdir } from "node:os";
import { extname, join } from "node:path";

const types = { ".html": "text/html", ".js": "text/javascript", ".svg": "image/svg+xml" };

async function serve(folder) {
  const server = createServer(async (request, response) => {
    const file = join(folder, request.url === "/" ? "index.html" : request.url);
    const body = await readFile(file).catch(() => null);
    response.writeHead(body ? 200 : 404, { "content-type": types[extname(file)] ?? "text/plain" });
    response.end(body);
  });

  await once(server.listen(0, "127.0.0.1"), "listening");
  return server;
}

// Returns a function that makes a call in the DevTools protocol.
function connect(browser) {
  const waiting = new Map();
  let unread = "", lastId = 0;
  browser.stdio[4].setEncoding("utf8").on("data", chunk => {
    const messages = (unread + chunk).split("\0");
    unread = messages.pop();
    for (const message of messages.map(text => JSON.parse(text))) waiting.get(message.id)?.(message);
  });

  return (method, params = {}, sessionId) => new Promise((resolve, reject) => {
    waiting.set(++lastId, ({ result, error }) => error ? reject(Error(error.message)) : resolve(result));
    browser.stdio[3].write(JSON.stringify({ id: lastId, method, params, sessionId }) + "\0");
  });
}

// Opens the page afresh, runs `script` in it, and returns what that does.
export async function runInPage(script, ...args) {
  const server = await serve(process.env.SITE);
  const profile = await mkdtemp(join(tmpdir(), "cluster-"));
  const flags = ["--headless", "--remote-debugging-pipe", "--window-size=1440,900", `--user-data-dir=${profile}`];
  if (process.env.STET_NO_BROWSER_SANDBOX) flags.push("--no-sandbox");
  const browser = spawn(process.env.CHROME ?? process.env.CHROME_PATH ?? "chromium", flags, {
    stdio: ["ignore", "ignore", "ignore", "pipe", "pipe"],
    timeout: 600_000,
  });

  const exited = once(browser, "exit");
  const call = connect(browser);
  try {
    const { targetId } = await call("Target.createTarget", { url: "about:blank" });
    const { sessionId } = await call("Target.attachToTarget", { targetId, flatten: true });
    const evaluate = async expression => {
      const reply = await call("Runtime.evaluate", { expression, awaitPromise: true, returnByValue: true }, sessionId);
      if (reply.exceptionDetails) throw Error(reply.result.description);
      return reply.result.value;
    };

    await call("Page.navigate", { url: `http://127.0.0.1:${server.address().port}/` }, sessionId);
    await evaluate(`(async () => {
      while (!document.querySelector(".board")) await new Promise(requestAnimationFrame);
    })()`);

    return await evaluate(`(${script})(...${JSON.stringify(args)})`);
  } finally {
    call("Browser.close");
    await exited;
    server.close();
    await rm(profile, { recursive: true, force: true, maxRetries: 5 });
  }
}
