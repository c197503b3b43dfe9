// Drives the built site, which is in SITE, in a real Chromium, and reads what it downloads.
import assert from "node:assert/strict";
import { execFileSync, spawn } from "node:child_process";
import { once } from "node:events";
import fs from "node:fs";
import http from "node:http";
import os from "node:os";
import path from "node:path";
import { setTimeout as sleep } from "node:timers/promises";
import zlib from "node:zlib";

const types = { ".html": "text/html", ".js": "text/javascript", ".css": "text/css", ".svg": "image/svg+xml" };

function serve(request, response) {
  const file = path.join(process.env.SITE, request.url === "/" ? "index.html" : request.url);
  if (!fs.existsSync(file)) return response.writeHead(404).end();
  response.writeHead(200, { "content-type": types[path.extname(file)] ?? "text/plain" }).end(fs.readFileSync(file));
}

// Runs `steps` on the open page, and stops everything when they end or `seconds` have passed.
export async function withPage(seconds, steps) {
  const folder = fs.mkdtempSync(path.join(os.tmpdir(), "titles-"));
  const server = http.createServer(serve).listen(0, "127.0.0.1");
  await once(server, "listening");
  const chromium = spawn(
    process.env.CHROME_PATH ?? process.env.CHROME ?? "chromium",
    ["--headless", "--no-sandbox", "--disable-lcd-text", "--remote-debugging-pipe", `--user-data-dir=${folder}/profile`],
    { detached: true, stdio: ["ignore", "ignore", "ignore", "pipe", "pipe"] },
  );
  try {
    const late = sleep(seconds * 1000, null, { ref: false }).then(() => assert.fail(`took over ${seconds} s`));
    await Promise.race([late, open(chromium, `http://127.0.0.1:${server.address().port}/`, folder).then(steps)]);
  } finally {
    // Its helpers go too, or they might still be writing to the folder.
    process.kill(-chromium.pid, "SIGKILL");
    await once(chromium, "close");
    server.close();
    fs.rmSync(folder, { recursive: true, maxRetries: 10 });
  }
}

async function open(chromium, url, folder) {
  const waiting = [], names = new Map(), downloads = [];
  let unread = "";
  chromium.stdio[4].setEncoding("utf8").on("data", (text) => {
    const messages = (unread + text).split("\0");
    unread = messages.pop();
    for (const { id, method, params, result, error } of messages.map(JSON.parse)) {
      if (id) waiting[id - 1](result ?? { error });
      if (method === "Browser.downloadWillBegin") names.set(params.guid, params.suggestedFilename);
      if (method === "Browser.downloadProgress" && params.state === "completed") {
        downloads.push({ name: names.get(params.guid), file: path.join(folder, params.guid) });
      }
    }
  });

  let sessionId;
  async function send(method, params = {}) {
    const session = /^(Browser|Target)\./.test(method) ? undefined : sessionId;
    const answer = await new Promise((resolve) => {
      chromium.stdio[3].write(JSON.stringify({ id: waiting.push(resolve), method, params, sessionId: session }) + "\0");
    });
    assert.equal(answer.error ?? answer.exceptionDetails, undefined);
    return answer;
  }

  // Calls a function in the page.
  async function run(code, ...args) {
    const expression = `(${code})(...${JSON.stringify(args)})`;
    return (await send("Runtime.evaluate", { expression, returnByValue: true, awaitPromise: true })).result.value;
  }

  async function until(condition) {
    while (!(await condition())) await sleep(20, null, { ref: false });
  }

  // Presses the button with this label, or with a value, fills in the field.
  const use = (label, value = null) => until(() => run((label, value) => {
    const nameOf = (it) => it.ariaLabel ?? (it.labels?.[0] ?? it).firstChild?.textContent.trim();
    const control = [...document.querySelectorAll("button, [role=menuitem], input, select, textarea")]
      .find((it) => !it.disabled && (nameOf(it) === label || it.textContent.trim() === label));
    if (!control) return false;
    if (value === null) control.click();
    else {
      control.value = value;
      for (const event of ["input", "change"]) control.dispatchEvent(new Event(event, { bubbles: true }));
    }
    return new Promise((resolve) => requestAnimationFrame(() => resolve(true)));
  }, label, value));

  const { targetId } = await send("Target.createTarget", { url });
  ({ sessionId } = await send("Target.attachToTarget", { targetId, flatten: true }));
  await send("Browser.setDownloadBehavior", { behavior: "allowAndName", downloadPath: folder, eventsEnabled: true });
  await send("Emulation.setDeviceMetricsOverride", { width: 1920, height: 1080, deviceScaleFactor: 1, mobile: false });

  return {
    send, run, until, use, downloads,
    async paste(list) {
      await use("Paste list");
      await use("List", list);
      await use("Replace the list");
    },
    // Unpacks the next download with Python, which checks it, and returns its folder and its paths.
    async nextZip() {
      await until(() => downloads.length > 0);
      const { name, file } = downloads.shift();
      execFileSync("python3", ["-m", "zipfile", "-e", file, `${file}.d`]);
      const paths = fs.readdirSync(`${file}.d`, { recursive: true }).filter((it) => it.includes(".")).sort();
      return { name, paths, bytes: fs.statSync(file).size, read: (it) => fs.readFileSync(path.join(`${file}.d`, it)) };
    },
  };
}

export const pathsOf = (folder, frames) =>
  Array.from({ length: frames }, (_, frame) => `${folder}/${folder}_${String(frame).padStart(5, "0")}.png`);

// Returns a 1920 × 1080 PNG's samples, and how many of them make a pixel.
export function decode(png) {
  assert.deepEqual([png.readUInt32BE(16), png.readUInt32BE(20), png[24]], [1920, 1080, 8]);
  const chunks = [];
  for (let at = 8; at < png.length; at += 12 + png.readUInt32BE(at)) {
    if (png.toString("latin1", at + 4, at + 8) === "IDAT") chunks.push(png.subarray(at + 8, at + 8 + png.readUInt32BE(at)));
  }

  const channels = { 2: 3, 6: 4 }[png[25]], row = 1920 * channels;
  const filtered = zlib.inflateSync(Buffer.concat(chunks)), samples = new Uint8Array(row * 1080);
  for (let y = 0, at = 0; y < 1080; y++) {
    const filter = filtered[at + y];
    for (let x = 0; x < row; x++, at++) {
      const left = x < channels ? 0 : samples[at - channels], up = y ? samples[at - row] : 0;
      let guess = filter === 0 ? 0 : filter === 1 ? left : filter === 2 ? up : (left + up) >> 1;
      if (filter === 4) {
        const corner = y && x >= channels ? samples[at - row - channels] : 0;
        const a = Math.abs(up - corner), b = Math.abs(left - corner), c = Math.abs(left + up - 2 * corner);
        guess = a <= b && a <= c ? left : b <= c ? up : corner;
      }
      samples[at] = filtered[at + y + 1] + guess;
    }
  }

  return { samples, channels, at: (x, y) => [...samples.subarray(y * row + x * channels).subarray(0, channels)] };
}
