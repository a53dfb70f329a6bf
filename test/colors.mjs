#!/usr/bin/env node
// The colors on a screen. Two transformers keep their colors while a meter moves between them,
// in every panel.
import assert from "node:assert/strict";
import { withPage } from "./chromium.mjs";

// The color of each thing that stands for a transformer, by the name that's written beside it.
function colorsOf(name) {
  const labeled = (selector, label) => [...document.querySelectorAll(selector)].find((it) =>
    (label ? it.querySelector(label) : it).textContent.match(/T\d+/)[0] === name
  );
  const [lane, load] = [labeled(".lane", ".group-name"), labeled("figure", "strong")];
  return {
    pole: getComputedStyle(labeled(".transformer").querySelector("rect")).fill,
    trace: getComputedStyle(lane.querySelector(".trace.group")).stroke,
    traceKey: getComputedStyle(lane.querySelector(".group-name i")).backgroundColor,
    column: getComputedStyle(labeled(".columns-behind span")).color,
    loadName: getComputedStyle(load.querySelector("strong")).color,
    loadBars: getComputedStyle(load.querySelector(".measured")).fill,
  };
}

const withoutEvidence = (audit) => ({ ...audit, moves: audit.moves.map(({ meter, to }) => ({ meter, to })) });

const amber = "rgb(255, 207, 112)";
const violet = "rgb(177, 156, 255)";
const teal = "rgb(61, 219, 196)";

await withPage(async (page) => {
  // Takes each step, after which the named transformers have to look just as they did before.
  async function keepColors(names, ...steps) {
    const read = () => Promise.all(names.map((name) => page.run(colorsOf, name)));
    const before = await read();
    for (const { loadBars, ...others } of before) {
      assert.equal(new Set(Object.values(others)).size, 1, "the panels disagree about a color");
    }

    assert.equal(new Set(before.map((it) => it.pole)).size, names.length, "two share a color");
    for (const step of steps) {
      await page.changeLog(step);
      assert.deepEqual(await read(), before, `${names.join(" or ")} changed color at ${step}`);
    }
  }

  // A lit home has the color of its own trace, and not the darker one that's for paper.
  const lit = await page.run(() => [
    getComputedStyle(document.querySelector(".lamp path")).fill,
    getComputedStyle(document.querySelector(".trace.meter")).stroke,
  ]);
  assert.deepEqual(lit, [amber, amber]);

  await keepColors(["T9", "T10"], "Accept move to T10", "Undo");

  // Another transformer was being compared, so the move brings T10 into view.
  await page.click(".transformer", "T4");
  await keepColors(["T9"], "Accept", "Undo");

  // A whole audit, with moves to both higher and lower numbers. Each begins in the usual colors.
  for (const [from, to] of [["T9", "T10"], ["T2", "T1"], ["T8", "T7"], ["T7", "T11"], ["T9", "T10"]]) {
    const poles = [await page.run(colorsOf, from), await page.run(colorsOf, to)].map((it) => it.pole);
    assert.deepEqual(poles, [violet, teal]);
    await keepColors([from, to], `Accept move to ${to}`, "Undo", "Accept");
    await page.click("#next");
  }

  // The rewired home is moved on Saturday's evidence, and then back on Monday's. That's offered
  // only if the first move has no evidence, as when an earlier version of the page saved it.
  await page.click(".home", "9 Beacon Hill");
  await page.click("#week", "", 5.5 / 7);
  await keepColors(["T4", "T3"], "Accept move to T3");
  await page.saveFromAnotherTab(withoutEvidence);
  await page.click("#week", "", 0.5 / 7);
  await keepColors(["T4", "T3"], "Accept move to T4", "Undo", "Undo");

  // The log's first move is taken back, and a crew makes it again.
  await page.click("button", "Reset hours");
  await page.click("[role=tab]", "Log");
  await page.click("td button", "Show");
  await page.click(".transformer", "T9");
  await page.click("button", "Take back");
  await keepColors(["T9", "T10"], "Take it back");
  await page.click("button", "Send a crew");
  await keepColors(["T9", "T10"], "Send it");

  // A crew finds that a record was right.
  await page.click(".home", "1 Alder Row");
  await page.click(".transformer", "T2");
  await page.click("button", "Send a crew");
  await keepColors(["T1", "T2"], "Send it");
});
