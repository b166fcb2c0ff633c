// Drives the built site in Chromium, for what a page test can't do.
import { spawn } from "node:child_process";
import { once } from "node:events";
import { mkdtemp, readFile, rm } from "node:fs/promises";
import { createServer } from "node:http";
import { tmpdir } from "node:os";
import { extname, join } from "node:path";
import { setTimeout as sleep } from "node:timers/promises";

const types = { ".html": "text/html", ".js": "text/javascript", ".css": "text/css" };

async function serve(request, response) {
  const path = new URL(request.url, "http://localhost").pathname.replace(/\/$/, "/index.html");
  const body = await readFile(join(process.env.SITE, path)).catch(() => null);
  response.writeHead(body ? 200 : 404, { "content-type": types[extname(path)] ?? "text/plain" });
  response.end(body);
}

// Returns a function that sends one command of the DevTools protocol, and awaits its answer.
function connect(browser) {
  const waiting = new Map();
  let last_id = 0, unread = "";
  browser.stdio[4].setEncoding("utf8").on("data", text => {
    const messages = (unread + text).split("\0");
    unread = messages.pop();
    for (const message of messages.map(message => JSON.parse(message))) waiting.get(message.id)?.(message);
  });

  return (method, params = {}, sessionId) => new Promise((resolve, reject) => {
    const id = ++last_id;
    waiting.set(id, ({ result, error }) => error ? reject(new Error(error.message)) : resolve(result));
    browser.stdio[3].write(JSON.stringify({ id, method, params, sessionId }) + "\0");
  });
}

function tab_for(send, site) {
  let visits = 0;
  const tab = {
    send,

    // Calls a function in the page.
    async run(code, ...args) {
      const expression = `(${code})(...${JSON.stringify(args)})`;
      const answer = await send("Runtime.evaluate", { expression, returnByValue: true, awaitPromise: true });
      if (answer.exceptionDetails) throw new Error(answer.exceptionDetails.exception.description);
      return answer.result.value;
    },

    async until(code) {
      const deadline = Date.now() + 30_000;
      while (!(await tab.run(code))) {
        const page = await tab.run(() => document.body?.innerText);
        if (Date.now() > deadline) throw new Error(`It never held that ${code}. The page shows: ${page}`);
        await sleep(30);
      }
    },

    drawn: () => tab.run(() => new Promise(done => requestAnimationFrame(() => setTimeout(done)))),

    resize: (width, height) =>
      send("Emulation.setDeviceMetricsOverride", { width, height, deviceScaleFactor: 1, mobile: false }),

    // A new query makes the page load afresh.
    async visit(fragment = "") {
      await send("Page.navigate", { url: `${site}?${++visits}${fragment}` });
      await tab.until(() => !!document.querySelector(".surface"));
      await tab.drawn();
    },

    // Presses the mouse at the first of these pixels, and lets go at the last.
    async drag(...pixels) {
      const mouse = (type, [x, y]) =>
        send("Input.dispatchMouseEvent", { type, x, y, button: "left", clickCount: 1 });
      await mouse("mousePressed", pixels[0]);
      for (const pixel of pixels.slice(1)) await mouse("mouseMoved", pixel);
      await mouse("mouseReleased", pixels.at(-1));
      await tab.drawn();
    },

    async click(label) {
      await tab.drag(await tab.run(label => {
        const control = [...document.querySelectorAll("button, a, [role=menuitem]")]
          .find(control => (control.ariaLabel ?? control.textContent.trim()) == label);
        control.scrollIntoView({ block: "nearest" });
        const box = control.getBoundingClientRect();
        return [box.x + box.width / 2, box.y + box.height / 2];
      }, label));
    },

    // The pixel at a place on the card.
    pixel_at: (x, y) => tab.run((x, y) => {
      const card = document.querySelector(".surface").getBoundingClientRect();
      return [card.x + x * card.width / 960, card.y + y * card.width / 960];
    }, x, y),

    async type(text) {
      await send("Input.insertText", { text });
      await tab.drawn();
    },

    // Makes a blank card with a long zipper across its middle, and this message.
    async write_card(message) {
      await tab.resize(1280, 900);
      await tab.visit();
      for (const label of ["New", "Blank card"]) await tab.click(label);
      await tab.drag(await tab.pixel_at(100, 360), await tab.pixel_at(860, 360));
      await tab.click("Message");
      await tab.type(message);
    },

    link: () => tab.run(() => document.querySelector("header a").hash),
  };

  return tab;
}

// Runs some steps in a new browser, which has reduced motion and scroll bars that take up room.
export async function in_chromium(steps) {
  const profile = await mkdtemp(join(tmpdir(), "zip-"));
  const server = createServer(serve).listen(0, "127.0.0.1");
  await once(server, "listening");
  const flags = ["--headless", "--remote-debugging-pipe", "--mute-audio", "--force-prefers-reduced-motion"];
  if (process.env.STET_NO_BROWSER_SANDBOX) flags.push("--no-sandbox");
  const browser = spawn(
    process.env.CHROME_PATH ?? process.env.CHROME ?? "chromium",
    [...flags, `--user-data-dir=${profile}`],
    { stdio: ["ignore", "ignore", "ignore", "pipe", "pipe"] },
  );
  const closed = once(browser, "exit");
  const too_long = sleep(240_000, null, { ref: false }).then(() => { throw new Error("It took too long."); });
  const send = connect(browser);
  try {
    const start = async () => {
      const { targetId } = await send("Target.createTarget", { url: "about:blank" });
      const { sessionId } = await send("Target.attachToTarget", { targetId, flatten: true });
      const site = `http://127.0.0.1:${server.address().port}/`;
      await steps(tab_for((method, params) => send(method, params, sessionId), site));
    };
    await Promise.race([start(), too_long]);
  } finally {
    send("Browser.close");
    await Promise.race([closed, sleep(5000, null, { ref: false })]);
    browser.kill("SIGKILL");
    server.close();
    await rm(profile, { recursive: true, force: true, maxRetries: 5 });
  }
}
