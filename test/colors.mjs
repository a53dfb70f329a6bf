#!/usr/bin/env node
// Two transformers keep their colors while a meter moves between them, in every panel.
import assert from "node:assert/strict";
import { withPage } from "./chromium.mjs";

// The color of each thing that stands for a transformer, by the name that's written beside it.
function colorsOf(name) {
  const labeled = (selector, label) => [...document.querySelectorAll(selector)].find((it) =>
    (label ? it.querySelector(label) : it).textContent.match(/T\d+/)[0] === name
  );
  const [lane, load] = [labeled(".lane", ".group-name"), labeled("figure", "strong")];
  return {
    pole: getComputedStyle(labeled(".transformer").querySelector("rect")).fill,
    trace: getComputedStyle(lane.querySelector(".trace.group")).stroke,
    traceKey: getComputedStyle(lane.querySelector(".group-name i")).backgroundColor,
    column: getComputedStyle(labeled(".columns-behind span")).color,
    loadName: getComputedStyle(load.querySelector("strong")).color,
    loadBars: getComputedStyle(load.querySelector(".measured")).fill,
  };
}

await withPage(async (page) => {
  const both = async () => [await page.run(colorsOf, "T9"), await page.run(colorsOf, "T10")];
  const before = await both();
  assert.notEqual(before[0].pole, before[1].pole);
  for (const step of ["Accept move to T10", "Undo"]) {
    await page.changeMoves(step);
    assert.deepEqual(await both(), before, `T9 and T10 changed color at ${step}`);
  }
});
