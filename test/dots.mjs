#!/usr/bin/env node
// The fit chart's dots. Wherever it's pressed, the chart chooses the home whose dot is drawn with its
// middle nearest, if that's within 12 pixels, and the tooltip there names that home.
import assert from "node:assert/strict";
import { setTimeout as sleep } from "node:timers/promises";
import { withPage } from "./chromium.mjs";

function readChart() {
  const dots = [...document.querySelectorAll(".dot")].map((dot) => {
    const { x, y, width, height } = dot.getBoundingClientRect();
    return { x: x + width / 2, y: y + height / 2, label: dot.ariaLabel, home: dot.ariaLabel.split(":")[0] };
  });

  const tip = document.querySelector("[role=tooltip]")?.textContent;
  return { dots, tip, chosen: document.querySelector("#address").textContent };
}

// An audit that has put every home in the last column.
const allOnT12 = { town_number: 1, moves: Array.from({ length: 96 }, (_, meter) => ({ meter, to: 11 })) };

function nearestDot(dots, { x, y }) {
  const distance = (dot) => Math.hypot(dot.x - x, dot.y - y);
  return dots.filter((dot) => distance(dot) <= 12).sort((a, b) => distance(a) - distance(b))[0];
}

// The same numbers from 0 to 1 on every run.
let seed = 1;
const random = () => (seed = seed * 48271 % 2147483647) / 2147483647;

await withPage(async (page) => {
  const faults = [];
  const read = () => page.run(readChart);
  const mouse = (type, { x, y }, button = "left") =>
    page.send("Input.dispatchMouseEvent", { type, x, y, button, clickCount: 1 });
  const pointAt = (spot) => mouse("mouseMoved", spot, "none");

  async function click(spot) {
    await pointAt(spot);
    for (const type of ["mousePressed", "mouseReleased"]) await mouse(type, spot);
  }

  // A finger is wide, and a browser nudges it toward whatever button it touches.
  async function tap({ x, y }) {
    const touchPoints = [{ x, y, radiusX: 15, radiusY: 15 }];
    await page.send("Input.dispatchTouchEvent", { type: "touchStart", touchPoints });
    await page.send("Input.dispatchTouchEvent", { type: "touchEnd", touchPoints: [] });
  }

  async function useScreen(width, height) {
    const mobile = width < 600;
    await page.send("Emulation.setDeviceMetricsOverride", { width, height, deviceScaleFactor: 1, mobile });
    await page.send("Emulation.setTouchEmulationEnabled", { enabled: mobile });
    await page.settle();
    await page.run(() => document.querySelector(".fits").scrollIntoView({ block: "center" }));
    await page.settle();
    return mobile ? tap : click;
  }

  async function checkPress(scene, press, spotAmong) {
    const { dots, chosen } = await read();
    const spot = spotAmong(dots);
    const wanted = nearestDot(dots, spot)?.home ?? chosen;
    await press(spot);
    await page.run(() => new Promise(requestAnimationFrame));
    const found = (await read()).chosen;
    if (found !== wanted) faults.push(`${scene}: ${found} is chosen, and not ${wanted}`);
  }

  // A tooltip takes 300 ms to come, so that long has to pass before it's known that there's none.
  async function checkTip(scene, spot) {
    const wanted = nearestDot((await read()).dots, spot)?.label;
    if (!wanted) await sleep(400);
    for (let tries = 0; tries < 50 && (await read()).tip !== wanted; tries++) await sleep(50);
    const found = (await read()).tip;
    if (found !== wanted) faults.push(`${scene}: the tooltip is ${found}, and not ${wanted}`);
  }

  const beside = (dot, distance, turns) => ({
    x: dot.x + distance * Math.cos(2 * Math.PI * turns),
    y: dot.y + distance * Math.sin(2 * Math.PI * turns),
  });
  const nearAnyDot = (dots) => beside(dots[Math.floor(random() * dots.length)], random() * 20, random());

  for (const [width, height] of [[390, 844], [1366, 650], [1400, 1000]]) {
    const press = await useScreen(width, height);
    for (let i = 0; i < 96; i++) await checkPress(`a middle at ${width}`, press, (dots) => dots[i]);
    for (let i = 0; i < 20; i++) await checkPress(`near a dot at ${width}`, press, nearAnyDot);
  }

  // The pointer goes down through one dot's tooltip, and then from place to place in the crowd.
  const { dots } = await read();
  const path = [0, 4, 8, 12, 16, 20].map((down) => beside(dots[1], down, 0.25));
  for (const spot of [...path, ...Array.from({ length: 15 }, () => nearAnyDot(dots.slice(0, 12)))]) {
    await pointAt(spot);
    await checkTip("near a dot", spot);
  }

  // The dots furthest to the right, the bottom, the left and the top reach past the chart's edges.
  for (const [side, outward] of [(it) => it.x, (it) => it.y, (it) => -it.x, (it) => -it.y].entries()) {
    for (const distance of [12.3, 11.7]) {
      const outside = (dots) => beside(dots.toSorted((a, b) => outward(b) - outward(a))[0], distance, side / 4);
      const spot = outside((await read()).dots);
      await pointAt(spot);
      await checkTip(`${distance} past an edge`, spot);
      await checkPress(`${distance} past an edge`, click, outside);
    }
  }

  // The dots slide under a pointer that's at rest.
  await page.click(".home", "8 Garden Walk");
  await page.changeLog("Accept");
  await useScreen(1400, 1000);
  const resting = (await read()).dots[95];
  await pointAt(resting);
  await checkTip("before a slide", resting);
  await page.saveFromAnotherTab(() => allOnT12);
  await page.settle();
  await checkTip("after a slide", resting);

  // With every home in one column of the smallest screen, the middles are under a pixel apart.
  const press = await useScreen(320, 600);
  for (let i = 0; i < 96; i += 5) await checkPress("a middle in a crowd", press, (dots) => dots[i]);

  assert.deepEqual(faults, [], `${faults.length} presses and tooltips went wrong`);
});
