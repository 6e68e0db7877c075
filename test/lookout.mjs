#!/usr/bin/env node
// Posts the lookout with real workers, which a page test only imitates.
import assert from "node:assert/strict";
import { noNetwork, withPage } from "./support/page.mjs";

const lost = "They can't all be landed from here.";

await withPage(async page => {
  const features = [{ name: "prefers-reduced-motion", value: "reduce" }];
  await page.send("Emulation.setEmulatedMedia", { features });

  // The worker's script is fetched at the first search, so the page has to run this one itself.
  await page.open("Guet Ndar", [{ boat: 3, end: "bow" }, { boat: 0, end: "bow" }]);
  page.fault = noNetwork;
  await page.press("l");
  await page.waitFor(".word", lost);
  await page.press("l");

  // With the network back, frames go on being drawn during the search.
  page.fault = null;
  await page.expectNoPause("[role=switch]", ".word", "Looking out…");
  assert.equal(await page.text(".word"), lost);

  // Many dropped searches don't spoil the last, and nor does a hint that's dropped beside it.
  await page.press(..."zyzyzyzy", "h", "Escape");
  await page.waitFor(".word", lost);

  // A hint and the lookout can search at once.
  await page.press("b", "h");
  await page.waitFor(".hint", "This way, you can finish in 11 more waves.");
  await page.waitFor(".word", "Par is still in reach.");
});
