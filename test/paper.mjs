#!/usr/bin/env node
// Prints the built page on A4 from Chromium, since a page test can't split it into sheets.
import assert from "node:assert/strict";
import { spawn } from "node:child_process";
import { once } from "node:events";
import fs from "node:fs";
import http from "node:http";
import os from "node:os";
import path from "node:path";
import { setTimeout as sleep } from "node:timers/promises";

const server = http.createServer((request, response) => {
  const file = path.join(process.env.SITE, request.url === "/" ? "index.html" : request.url);
  const type = file.endsWith(".js") ? "text/javascript" : "text/html";
  fs.readFile(file, (error, body) => {
    response.writeHead(error ? 404 : 200, { "content-type": type }).end(body);
  });
});
await once(server.listen(0, "127.0.0.1"), "listening");

// Chromium won't start its sandbox as root. It only opens this project's own page.
const sandbox = process.getuid() === 0 ? ["--no-sandbox"] : [];
const profile = fs.mkdtempSync(path.join(os.tmpdir(), "paper-"));
const browser = spawn(
  process.env.CHROME_PATH ?? "chromium",
  ["--headless", ...sandbox, "--remote-debugging-pipe", `--user-data-dir=${profile}`],
  { stdio: ["ignore", "ignore", "pipe", "pipe", "pipe"], timeout: 240_000 },
);

// Its helpers can outlast it and go on writing to the profile. They all hold its stderr open, so
// this waits for them too.
browser.stderr.resume();
const closed = once(browser, "close");

const replies = new Map();
let unparsed = "";
let sessionId;

browser.stdio[4].setEncoding("utf8").on("data", (data) => {
  const messages = (unparsed + data).split("\0");
  unparsed = messages.pop();
  for (const message of messages.map((text) => JSON.parse(text))) replies.get(message.id)?.(message);
});

async function send(method, params = {}) {
  const id = replies.size + 1;
  const reply = new Promise((resolve) => replies.set(id, resolve));
  browser.stdio[3].write(`${JSON.stringify({ id, method, params, sessionId })}\0`);
  const stopped = closed.then(() => ({ error: "Chromium has stopped" }));
  const { result, error } = await Promise.race([reply, stopped]);
  assert.equal(error ?? result.exceptionDetails, undefined);
  return result;
}

async function inPage(action, argument) {
  const expression = `(${action})(${JSON.stringify(argument)})`;
  return (await send("Runtime.evaluate", { expression, returnByValue: true })).result.value;
}

async function waitFor(selector) {
  while (!(await inPage((wanted) => !!document.querySelector(wanted), selector))) await sleep(50);
}

// Opens a rally at 45 km/h in a new tab.
async function open(length, places) {
  sessionId = undefined;
  const { targetId } = await send("Target.createTarget", { url: "about:blank" });
  ({ sessionId } = await send("Target.attachToTarget", { targetId, flatten: true }));

  const zones = (speed) => ({ list: [{ from: 0, speed }] });
  const checkpoints = places.map((at) => ({ at }));
  const route = { length, averages: zones(45), limits: zones(80), checkpoints };
  const rally = JSON.stringify({ name: "Spring Trial", route });
  await send("Page.enable");
  await send("Page.addScriptToEvaluateOnNewDocument", {
    source: `localStorage.setItem("rally", ${JSON.stringify(rally)})`,
  });
  await send("Page.navigate", { url: `http://127.0.0.1:${server.address().port}/` });
  await waitFor("article");
}

async function showReport(title) {
  await inPage((wanted) => {
    [...document.querySelectorAll("[role=tab]")].find((tab) => tab.textContent === wanted).click();
  }, title);
}

async function showFinestPaceTable(rows) {
  await showReport("Pace table");
  await waitFor(".tables select");
  await inPage(() => {
    const select = document.querySelector(".tables select");
    select.selectedIndex = 0;
    for (const name of ["input", "change"]) select.dispatchEvent(new Event(name, { bubbles: true }));
  });
  await waitFor(`table[aria-rowcount="${rows + 1}"]`);
}

async function countPages() {
  const { data } = await send("Page.printToPDF", { paperWidth: 8.27, paperHeight: 11.69 });
  return Buffer.from(data, "base64").toString("latin1").match(/\/Type \/Page\b/g).length;
}

function smallestType() {
  const hasText = (element) => [...element.childNodes].some((node) => node instanceof Text);
  const shown = [...document.querySelectorAll("main *")].filter((each) => each.checkVisibility());
  const pixels = shown.filter(hasText).map((each) => parseFloat(getComputedStyle(each).fontSize));
  return Math.min(...pixels) * 0.75;
}

try {
  await open(42, [2.1, 4.55, 5.2, 8.8, 12.1, 14.9, 15.6, 20.3, 24, 24.75, 29.8, 33.1, 37, 40.5]);
  await showFinestPaceTable(420);
  const pages = await countPages();
  assert(pages <= 10, `420 rows take ${pages} pages`);

  await send("Emulation.setEmulatedMedia", { media: "print" });
  for (const title of ["Score", "Catch-up", "Road book", "Timetable", "Pace table"]) {
    await showReport(title);
    const points = await inPage(smallestType);
    assert(points >= 9, `${title} has ${points} point type`);
  }

  // Even the first page, with its headings, holds 45 rows. So does each of the longest table's.
  // No page could hold 90, so fewer pages than that would mean that rows were left out.
  for (const rows of [45, 3000]) {
    await open(rows / 10, []);
    await showFinestPaceTable(rows);
    const sheets = await countPages();
    assert(rows / 90 <= sheets && sheets <= rows / 45, `${rows} rows take ${sheets} pages`);
  }
} finally {
  browser.kill();
  await closed;
  server.close();
  fs.rmSync(profile, { recursive: true, force: true });
}
