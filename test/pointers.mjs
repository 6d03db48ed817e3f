#!/usr/bin/env node
// Strokes the built page's track with a pen and the mouse's right button, which page tests lack.
import assert from "node:assert/strict";
import { close, inPage, openSample, send } from "./lib/chromium.mjs";

const pen = { pointerType: "pen", button: "left", buttons: 1 };
const rightButton = { pointerType: "mouse", button: "right", buttons: 2 };
const [checkpoint, ruler] = ["#handle-checkpoints-1", "#ruler"];

function middleOf(selector) {
  const element = document.querySelector(selector);
  element.scrollIntoView({ block: "center" });
  const { x, y, width, height } = element.getBoundingClientRect();
  return { x: x + width / 2, y: y + height / 2 };
}

// Goes from the middle of the target in ten moves, and waits until the page has been drawn.
async function stroke(pointer, target, across, down) {
  const { x, y } = await inPage(middleOf, target);
  const at = (moves) => ({ ...pointer, x: x + (across * moves) / 10, y: y + (down * moves) / 10 });
  const dispatch = (event) => send("Input.dispatchMouseEvent", event);
  await dispatch({ ...at(0), type: "mousePressed", clickCount: 1 });
  for (let moves = 1; moves <= 10; moves++) await dispatch({ ...at(moves), type: "mouseMoved" });
  await dispatch({ ...at(10), type: "mouseReleased", clickCount: 1, buttons: 0 });
  const expression = "new Promise(requestAnimationFrame)";
  await send("Runtime.evaluate", { expression, awaitPromise: true });
}

function readPage(marker) {
  return {
    checkpointKm: Number(document.querySelector(marker).ariaLabel.match(/^CP 2 at (\S+) km/)[1]),
    replayKm: Number(document.querySelector("[type=range][aria-valuetext$=km]").value),
    canUndo: !document.querySelector("[aria-label=Undo]").matches(":disabled, [aria-disabled=true]"),
  };
}

const shown = () => inPage(readPage, checkpoint);
const untouched = { checkpointKm: 7.1, replayKm: 9.4, canUndo: false };

// The sample is 16 km long, and places go by 10 m.
async function kmAfter(km, pixels) {
  const width = await inPage((id) => document.querySelector(id).getBoundingClientRect().width, ruler);
  return Number((km + (pixels / width) * 16).toFixed(2));
}

try {
  for (const [pointer, across, down] of [[pen, 10, -150], [rightButton, 30, 0]]) {
    await openSample();
    for (const target of [checkpoint, ruler]) {
      await stroke(pointer, target, across, down);
      assert.deepEqual(await shown(), untouched);
    }
  }

  await openSample();
  await stroke(pen, ruler, 30, 0);
  assert.deepEqual(await shown(), { ...untouched, replayKm: await kmAfter(8, 30) });

  await openSample();
  await stroke(pen, checkpoint, 30, 0);
  const checkpointKm = await kmAfter(7.1, 30);
  assert.deepEqual(await shown(), { ...untouched, checkpointKm, canUndo: true });
} finally {
  await close();
}
