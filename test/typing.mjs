#!/usr/bin/env node
// Types 150 times into the built page without waiting for it, as a page test would after each key.
import assert from "node:assert/strict";
import { close, inPage, open, send, showReport, waitFor } from "./lib/chromium.mjs";

const cars = Array.from({ length: 150 }, (_, index) => index + 1);
const places = Array.from({ length: 30 }, (_, index) => index + 1);

// Cars start a minute apart from 09:00, and a kilometer takes 80 seconds.
function timeOf(car, km, secondsLate) {
  const seconds = 9 * 3600 + (car - 1) * 60 + km * 80 + secondsLate;
  return new Date(seconds * 1000).toISOString().slice(11, 19);
}

const marksAt = (km, late) => cars.map((car) => [car, { time: timeOf(car, km, late(car)) }]);

function press(key) {
  const text = key === "Enter" ? "\r" : key;
  return [
    send("Input.dispatchKeyEvent", { type: "keyDown", key, text }),
    send("Input.dispatchKeyEvent", { type: "keyUp", key }),
  ];
}

try {
  // Every control but the first has all of its times already.
  const marks = [...places.slice(1), 31].map((km) => [km, marksAt(km, () => 0)]);
  await open(31, places, { starts: { cars: 150 }, marks });
  await showReport("Times");
  await waitFor("#mark-150");
  await inPage(() => document.querySelector("#mark-1").focus());

  const began = performance.now();
  const keys = cars.flatMap((car) => [...timeOf(car, 1, car).replaceAll(":", ""), "Enter"]);
  await Promise.all(keys.flatMap(press));
  console.log(`Each time took ${Math.round((performance.now() - began) / 150)} ms.`);

  const saved = JSON.parse(await inPage(() => localStorage.getItem("rally")));
  assert.deepEqual(new Map(saved.marks), new Map([...marks, [1, marksAt(1, (car) => car)]]));
  const errors = () => [...document.querySelectorAll(".error")].map((cell) => cell.textContent);
  assert.deepEqual(await inPage(errors), cars.map((car) => `${car} s late`));
} finally {
  await close();
}
