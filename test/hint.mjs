#!/usr/bin/env node
// Asks for hints with real workers, which a page test only imitates.
import assert from "node:assert/strict";
import { noNetwork, withPage } from "./support/page.mjs";

const poorStart = [{ boat: 3, end: "bow" }, { boat: 0, end: "bow" }];
const goBack = "They can't all be landed from here. Undo 2 waves.";

await withPage(async page => {
  await page.open("Guet Ndar", poorStart);

  // The worker's script is fetched at the first hint.
  page.fault = noNetwork;
  await page.press("h");
  await page.waitFor(".hint", "The search couldn't be run. Try Hint again.");
  await page.press("Escape");
  assert.equal(await page.text(".hint"), undefined);
  await page.press("h");
  await page.waitFor(".hint", "The search couldn't be run. Try Hint again.");

  // Frames go on being drawn during the search.
  page.fault = null;
  const frames = await page.run(async () => {
    [...document.querySelectorAll("button")].find(button => button.textContent === "Hint").click();
    for (let count = 0; ; count++) {
      await new Promise(requestAnimationFrame);
      if (document.querySelector(".hint").textContent !== "Looking for a way…") return count;
    }
  });
  assert.ok(frames >= 3, `only ${frames} frames were drawn during the search`);
  assert.equal(await page.text(".hint"), goBack);

  // Stopping a search ends its worker, and the next search still runs.
  await page.press("Escape", "h", "z", "z", "h");
  await page.waitFor(".hint", "This way, you can finish in 11 more waves.");
});
