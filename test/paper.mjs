#!/usr/bin/env node
// What's printed can be read. Each text and key is compared with what would be there without it,
// pixel by pixel, and has to meet WCAG's contrast: 4.5 for text, and 3 for a key.
import assert from "node:assert/strict";
import { withPage } from "./chromium.mjs";

// At twice the size, even thin strokes have pixels of their full color.
const scale = 2;

// The widths of a sheet, which get the page's two layouts.
const [portrait, landscape] = [680, 1050];

const keys = ".key, .caption i, .rated i, .mark, dialog li > svg";
const hideText = "* { -webkit-text-fill-color: transparent !important } text { fill: none !important }";
const hideKeys = `${keys} { visibility: hidden !important }`;

// Where each text is, leaving out those that are only for a screen reader. An open dialog is
// printed in place of the page.
function findTexts() {
  const sheet = document.querySelector("dialog[open]") ?? document.body;
  const walker = document.createTreeWalker(sheet, NodeFilter.SHOW_TEXT);
  const found = [];
  while (walker.nextNode()) {
    const [node, range] = [walker.currentNode, document.createRange()];
    range.selectNode(node);
    const [name, parent] = [node.data.trim(), node.parentElement];
    const isShown = parent.checkVisibility({ visibilityProperty: true })
      && parent.getBoundingClientRect().width > 1;
    if (name && isShown) found.push({ name, box: range.getBoundingClientRect().toJSON() });
  }

  return found;
}

function findKeys(selector) {
  const sheet = document.querySelector("dialog[open]") ?? document.body;
  return [...sheet.querySelectorAll(selector)].map((it) => ({
    name: `the key for ${it.parentElement.textContent.trim()}`,
    box: it.getBoundingClientRect().toJSON(),
  }));
}

// The greatest contrast between two pictures, within each thing's box.
async function contrasts(pictures, things, scale) {
  const [shown, hidden] = await Promise.all(pictures.map(async (picture) => {
    const image = await createImageBitmap(new Blob([Uint8Array.from(atob(picture), (it) => it.charCodeAt(0))]));
    const canvas = new OffscreenCanvas(image.width, image.height).getContext("2d", { willReadFrequently: true });
    canvas.drawImage(image, 0, 0);
    return canvas;
  }));

  const linear = (byte) => byte <= 10 ? byte / 3294.6 : ((byte / 255 + 0.055) / 1.055) ** 2.4;
  const light = (bytes, at) =>
    0.05 + 0.2126 * linear(bytes[at]) + 0.7152 * linear(bytes[at + 1]) + 0.0722 * linear(bytes[at + 2]);
  return things.map(({ box }) => {
    const area = [box.x, box.y, box.width, box.height].map((it) => Math.ceil(it * scale));
    const [ink, paper] = [shown, hidden].map((canvas) => canvas.getImageData(...area).data);
    let most = 1;
    for (let at = 0; at < ink.length; at += 4) {
      const ratio = light(ink, at) / light(paper, at);
      most = Math.max(most, ratio, 1 / ratio);
    }

    return most;
  });
}

// Prints the page on a sheet this many pixels wide. It returns its texts and keys, each with
// whether it can be read, which it can't if it runs off the edge.
async function print(page, width) {
  const resize = (width, height, deviceScaleFactor) =>
    page.send("Emulation.setDeviceMetricsOverride", { width, height, deviceScaleFactor, mobile: false });
  const pictureWith = async (styles) => {
    await page.run((styles) => {
      document.adoptedStyleSheets = [new CSSStyleSheet()];
      document.adoptedStyleSheets[0].replaceSync(styles);
    }, styles);
    await page.settle();
    return (await page.send("Page.captureScreenshot", { optimizeForSpeed: true })).data;
  };

  await page.send("Emulation.setEmulatedMedia", { media: "print" });
  await page.run(() => dispatchEvent(new Event("beforeprint")));
  await page.send("Emulation.setScrollbarsHidden", { hidden: true });
  await resize(width, 1000, scale);
  await page.settle();
  await resize(width, await page.run(() => document.documentElement.scrollHeight), scale);
  const [withoutText, withoutKeys, whole] =
    [await pictureWith(hideText), await pictureWith(hideKeys), await pictureWith("")];
  const judge = async (things, without, least) => {
    const found = await page.run(contrasts, [whole, without], things, scale);
    return things.map(({ name, box }, i) => ({ name, isReadable: found[i] >= least && box.right <= width }));
  };

  const printed = [
    ...await judge(await page.run(findTexts), withoutText, 4.5),
    ...await judge(await page.run(findKeys, keys), withoutKeys, 3),
  ];
  await page.send("Emulation.setEmulatedMedia", { media: "" });
  await page.run(() => dispatchEvent(new Event("afterprint")));
  await resize(1400, 1000, 1);
  await page.settle();
  return printed;
}

await withPage(async (page) => {
  const unreadable = [];

  // Everything on the sheet has to be readable, and `wanted` has to be among it.
  async function check(scene, wanted, width = portrait) {
    const printed = await print(page, width);
    const missing = wanted.filter((name) => !printed.some((it) => it.name === name));
    assert.deepEqual(missing, [], `these aren't printed ${scene}`);
    unreadable.push(...printed.filter((it) => !it.isReadable).map((it) => `${it.name}, ${scene}`));
  }

  await check("as it opens", [
    "8 Garden Walk", "T10 is nearby", "68 m", "336 shared", "0.92 vs 0.05", "Show answers",
    "Alder Row", "Beacon Hill", "Cooper St", "Dynamo Way", "Ember Lane", "Foundry St", "Garden Walk",
    "Harbor Road", "the key for Before your moves",
  ]);

  await page.changeLog("Accept");
  await page.click("[role=tab]", "Transformers");
  await check("after a move", ["T10 is now overloaded.", "Overloaded ≥ 12 h"], landscape);

  await page.click(".sign", "Garden Walk");
  await page.click("#week");
  await page.click("button", "Dark");
  await check("under a narrow brush", ["Too few readings", "Unknown", ", too few"]);

  await page.click("button", "Show answers");
  await check("in the answers", ["The answers"]);
  await page.click("button", "Back to the desk");
  await page.click("[aria-label='How it works']");
  await check("in the help", ["wiggle"]);

  // The rest of the audit, with the solar home moved after dark and the others left to crews.
  for (const label of ["Got it", "Reset hours", "Reset streets", "Log"]) await page.click("button", label);
  for (let left = 4; left > 0; left--) {
    await page.click("#next");
    await page.changeLog("Accept");
  }

  for (const address of ["9 Beacon Hill", "11 Cooper St", "6 Cooper St"]) {
    await page.click(".home", address);
    await page.click("button", "Send a crew");
    await page.changeLog("Send it");
  }

  await page.click("button", "Dark");
  await page.click(".home", "13 Ember Lane");
  await page.changeLog("Accept");
  await check("once it's finished", [
    "Audit finished.", "Open", "Settled", "0 visits left", "the key for ✓Done",
    "68 m, 336 shared, 0.92 vs 0.05", "Whole week · Dark · Every street", "Crew visit: its record was wrong",
  ]);

  assert.deepEqual(unreadable, [], `${unreadable.length} texts and keys can't be read`);
});
