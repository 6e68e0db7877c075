#!/usr/bin/env node
// Kills the browser two seconds after each kind of win, and expects every result so far to be kept.
import assert from "node:assert/strict";
import { setTimeout as sleep } from "node:timers/promises";
import { fullMotion, withPage } from "./support/page.mjs";

// The browser is kept far from midnight, so that "today" doesn't change during the test.
const hoursPastNoon = new Date().getUTCHours() - 12;
process.env.TZ = `Etc/GMT${hoursPastNoon < 0 ? "" : "+"}${hoursPastNoon}`;

async function crashAfterCard(page, stars, pennants) {
  await page.waitFor(".result p", "You took");
  await sleep(2000);
  await page.crash();
  await page.press("c");
  await page.waitFor(".total", `${stars} of 36 stars`);
  await page.waitFor(".total-pennants", `${pennants} of 12 pennants`);
}

// Chooses a stage on the map, which has to be open, and begins its game afresh.
async function begin(page, stop) {
  await page.run(stop => document.querySelector(stop).click(), stop);
  await page.press("r");
}

// Wins in par by following hints, and gives the keys that would do so without them.
async function followHints(page) {
  const keys = [];
  while (!await page.text(".result")) {
    await page.press("h");
    await page.waitFor(".hint", "This way");
    const id = await page.run(() => document.querySelector(".handle[aria-pressed=true]").id);
    const [, boat, end] = id.split("-");
    keys.push(...Array(end === "bow" ? 2 : 1).fill(`${Number(boat) + 1}`), "w");
    await page.press("w");
  }
  return keys;
}

await withPage(async page => {
  // This lasts until the first crash.
  await page.setMedia(fullMotion);

  // Chromium writes its first change within seconds, and then waits a minute to write another.
  await page.visit();
  await page.press("1", "w");
  await sleep(12_000);
  await page.press("1", "w");
  await crashAfterCard(page, 3, 1);

  // A win over par, and then a better one, once the first has had time to reach the disk.
  await begin(page, ".coast li:nth-child(2) button");
  await page.press(..."11w11w");
  await followHints(page);
  await sleep(6000);
  await page.press("r");
  const inPar = await followHints(page);
  await crashAfterCard(page, 6, 1);

  // A pennant for a beach whose best doesn't change.
  await begin(page, ".coast li:nth-child(2) button");
  await page.press(...inPar);
  await crashAfterCard(page, 6, 2);

  await begin(page, ".today");
  const todays = await followHints(page);
  await page.press("r", ...todays);
  await crashAfterCard(page, 6, 2);
  assert.deepEqual(
    await page.run(() => [".earned", ".pennant"].map(it => document.querySelectorAll(`.today ${it}`).length)),
    [3, 1],
  );
});
