#!/usr/bin/env node
// Asks for hints with real workers, which a page test only imitates.
import assert from "node:assert/strict";
import { noNetwork, withPage } from "./support/page.mjs";

const poorStart = [{ boat: 3, end: "bow" }, { boat: 0, end: "bow" }];
const goBack = "They can't all be landed from here. Undo 2 waves.";

await withPage(async page => {
  await page.open("Guet Ndar", poorStart);

  // The worker's script is fetched at the first hint, so the page has to run this search itself.
  page.fault = noNetwork;
  await page.press("h");
  await page.waitFor(".hint", goBack);
  await page.press("Escape");
  assert.equal(await page.text(".hint"), undefined);

  // With the network back, frames go on being drawn during the search.
  page.fault = null;
  await page.expectNoPause(".buttons button:last-child", ".hint", "Looking for a way…");
  assert.equal(await page.text(".hint"), goBack);

  // Stopping a search ends its worker, and the next search still runs.
  await page.press("Escape", "h", "z", "z", "h");
  await page.waitFor(".hint", "This way, you can finish in 11 more waves.");
});
