#!/usr/bin/env node
// Prints the built page on A4 from Chromium, since a page test can't split it into sheets.
import assert from "node:assert/strict";
import { close, inPage, open, send, showReport, waitFor } from "./lib/chromium.mjs";

async function showFinestPaceTable(rows) {
  await showReport("Pace table");
  await waitFor(".tables select");
  await inPage(() => {
    const select = document.querySelector(".tables select");
    select.selectedIndex = 0;
    for (const name of ["input", "change"]) select.dispatchEvent(new Event(name, { bubbles: true }));
  });
  await waitFor(`table[aria-rowcount="${rows + 1}"]`);
}

async function countPages() {
  const { data } = await send("Page.printToPDF", { paperWidth: 8.27, paperHeight: 11.69 });
  return Buffer.from(data, "base64").toString("latin1").match(/\/Type \/Page\b/g).length;
}

function smallestType() {
  const hasText = (element) => [...element.childNodes].some((node) => node instanceof Text);
  const shown = [...document.querySelectorAll("main *")].filter((each) => each.checkVisibility());
  const pixels = shown.filter(hasText).map((each) => parseFloat(getComputedStyle(each).fontSize));
  return Math.min(...pixels) * 0.75;
}

try {
  await open(42, [2.1, 4.55, 5.2, 8.8, 12.1, 14.9, 15.6, 20.3, 24, 24.75, 29.8, 33.1, 37, 40.5]);
  await showFinestPaceTable(420);
  const pages = await countPages();
  assert(pages <= 10, `420 rows take ${pages} pages`);

  await send("Emulation.setEmulatedMedia", { media: "print" });
  const tabs = () => [...document.querySelectorAll("[role=tab]")].map((tab) => tab.textContent);
  for (const title of await inPage(tabs)) {
    await showReport(title);
    const points = await inPage(smallestType);
    assert(points >= 9, `${title} has ${points} point type`);
  }

  // Even the first page, with its headings, holds 45 rows. So does each of the longest table's.
  // No page could hold 90, so fewer pages than that would mean that rows were left out.
  for (const rows of [45, 3000]) {
    await open(rows / 10, []);
    await showFinestPaceTable(rows);
    const sheets = await countPages();
    assert(rows / 90 <= sheets && sheets <= rows / 45, `${rows} rows take ${sheets} pages`);
  }

  // Each marshal's sheet begins a page, and 60 cars go on to a second one.
  for (const [cars, pages] of [[6, 5], [60, 10]]) {
    await open(16, [3.35, 7.1, 9.85, 13.2], { starts: { cars } });
    await showReport("Marshals' sheets");
    assert.equal(await countPages(), pages);
  }

  // Far fewer than 60 rows are drawn on the screen, and would fit on one page.
  await open(42, [], { starts: { cars: 60 } });
  await showReport("Results");
  assert.equal(await countPages(), 2);

  // With 15 controls they're still one table on two pages, even if one is cancelled.
  const cars = Array.from({ length: 60 }, (_, index) => index + 1);
  const places = cars.slice(0, 14);
  const entrants = cars.map((car) => [car, { crew: "Ann Byrne / Bo Novak" }]);
  const marks = [...places, 16].map((km) => [km, cars.map((car) => [car, "missed"])]);
  for (const cancelled of [[], [3]]) {
    const scoring = { missed_cost: 150, cancelled };
    await open(16, places, { starts: { cars: 60 }, scoring, entrants, marks });
    await showReport("Results");
    const titles = () => [...document.querySelectorAll("article h2")].map((h2) => h2.textContent);
    assert.deepEqual(await inPage(titles), ["Results"]);
    assert.equal(await countPages(), 2);
    const note = await inPage(() => document.querySelector("article p").textContent);
    assert.equal(note.includes("CP 3 is cancelled"), cancelled.length > 0);
  }
} finally {
  await close();
}
