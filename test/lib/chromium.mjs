// Serves the built page, and drives it in Chromium.
import assert from "node:assert/strict";
import { spawn } from "node:child_process";
import { once } from "node:events";
import fs from "node:fs";
import http from "node:http";
import os from "node:os";
import path from "node:path";
import { setTimeout as sleep } from "node:timers/promises";

const server = http.createServer((request, response) => {
  const file = path.join(process.env.SITE, request.url === "/" ? "index.html" : request.url);
  const type = file.endsWith(".js") ? "text/javascript" : "text/html";
  fs.readFile(file, (error, body) => {
    response.writeHead(error ? 404 : 200, { "content-type": type }).end(body);
  });
});
await once(server.listen(0, "127.0.0.1"), "listening");

// Chromium won't start its sandbox as root. It only opens this project's own page.
const sandbox = process.getuid() === 0 ? ["--no-sandbox"] : [];
const profile = fs.mkdtempSync(path.join(os.tmpdir(), "chromium-"));
const browser = spawn(
  process.env.CHROME_PATH ?? "chromium",
  ["--headless", ...sandbox, "--remote-debugging-pipe", `--user-data-dir=${profile}`],
  { stdio: ["ignore", "ignore", "pipe", "pipe", "pipe"], timeout: 240_000 },
);

// Its helpers can outlast it and go on writing to the profile. They all hold its stderr open, so
// this waits for them too.
browser.stderr.resume();
const closed = once(browser, "close");

const replies = new Map();
let unparsed = "";
let sessionId;

browser.stdio[4].setEncoding("utf8").on("data", (data) => {
  const messages = (unparsed + data).split("\0");
  unparsed = messages.pop();
  for (const message of messages.map((text) => JSON.parse(text))) replies.get(message.id)?.(message);
});

export async function send(method, params = {}) {
  const id = replies.size + 1;
  const reply = new Promise((resolve) => replies.set(id, resolve));
  browser.stdio[3].write(`${JSON.stringify({ id, method, params, sessionId })}\0`);
  const stopped = closed.then(() => ({ error: "Chromium has stopped" }));
  const { result, error } = await Promise.race([reply, stopped]);
  assert.equal(error ?? result.exceptionDetails, undefined);
  return result;
}

export async function inPage(action, argument) {
  const expression = `(${action})(${JSON.stringify(argument)})`;
  return (await send("Runtime.evaluate", { expression, returnByValue: true })).result.value;
}

export async function waitFor(selector) {
  while (!(await inPage((wanted) => !!document.querySelector(wanted), selector))) await sleep(50);
}

// The script runs in a new tab, before the page does.
async function openAfter(source) {
  sessionId = undefined;
  const { targetId } = await send("Target.createTarget", { url: "about:blank" });
  ({ sessionId } = await send("Target.attachToTarget", { targetId, flatten: true }));
  await send("Page.enable");
  await send("Page.addScriptToEvaluateOnNewDocument", { source });
  await send("Page.navigate", { url: `http://127.0.0.1:${server.address().port}/` });
  await waitFor("article");
}

// Opens the page as on a first visit.
export const openSample = () => openAfter("localStorage.clear()");

// Opens a rally at 45 km/h. `rest` has any other parts of its file.
export async function open(length, places, rest = {}) {
  const zones = (speed) => ({ list: [{ from: 0, speed }] });
  const checkpoints = places.map((at) => ({ at }));
  const route = { length, averages: zones(45), limits: zones(80), checkpoints };
  const rally = JSON.stringify({ name: "Spring Trial", route, ...rest });
  await openAfter(`localStorage.setItem("rally", ${JSON.stringify(rally)})`);
}

export async function showReport(title) {
  await inPage((wanted) => {
    [...document.querySelectorAll("[role=tab]")].find((tab) => tab.textContent === wanted).click();
  }, title);
}

export async function close() {
  browser.kill();
  await closed;
  server.close();
  fs.rmSync(profile, { recursive: true, force: true });
}
