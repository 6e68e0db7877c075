#!/usr/bin/env node
// Asks for help once the worker's script can no longer be had.
import { withPage } from "./support/page.mjs";

await withPage(async page => {
  await page.open("Kafountine", []);
  page.isOffline = true;
  await page.press("h");
  await page.waitFor(".hint", "This way, you can finish in 4 more waves.");
  await page.press("l");
  await page.waitFor(".word", "Par is still in reach.");
});
