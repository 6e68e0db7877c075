#!/usr/bin/env node
// Kills the browser two seconds after a win.
import { setTimeout as sleep } from "node:timers/promises";
import { withPage } from "./support/page.mjs";

async function crashAfterCard(page) {
  await page.waitFor(".result p", "You took");
  await sleep(2000);
  await page.crash();
  await page.press("c");
}

await withPage(async page => {
  // Chromium writes its first change within seconds, and then waits a minute to write another.
  await page.visit();
  await page.press("1", "w");
  await sleep(12_000);
  await page.press("1", "w");
  await crashAfterCard(page);
  await page.waitFor(".total", "3 of 36 stars");
  await page.waitFor(".total-pennants", "1 of 12 pennants");
});
