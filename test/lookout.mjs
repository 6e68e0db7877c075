#!/usr/bin/env node
// Posts the lookout with real workers, which a page test only imitates.
import assert from "node:assert/strict";
import { noNetwork, withPage } from "./support/page.mjs";

const failed = "The lookout's search couldn't be run.";
const lost = "They can't all be landed from here.";

await withPage(async page => {
  const features = [{ name: "prefers-reduced-motion", value: "reduce" }];
  await page.send("Emulation.setEmulatedMedia", { features });

  // The worker's script is fetched at the first search, and one that fails isn't help.
  await page.open("Cap Skirring", []);
  page.fault = noNetwork;
  await page.press("1", "w", "l");
  await page.waitFor(".word", failed);
  await page.press("1", "w");
  await page.waitFor(".unaided", "Unaided!");

  // It tries again when the position changes, or when it's next switched on.
  await page.press("z");
  await page.waitFor(".word", failed);
  page.fault = null;
  await page.press("z");
  await page.waitFor(".word", "Par is still in reach.");
  await page.press("l");

  await page.open("Guet Ndar", [{ boat: 3, end: "bow" }, { boat: 0, end: "bow" }]);
  page.fault = noNetwork;
  await page.press("l");
  await page.waitFor(".word", failed);
  await page.press("l");
  page.fault = null;

  // Frames go on being drawn during the search.
  const frames = await page.run(async () => {
    document.querySelector("[role=switch]").click();
    for (let count = 0; ; count++) {
      await new Promise(requestAnimationFrame);
      if (document.querySelector(".word").textContent !== "Looking out…") return count;
    }
  });
  assert.ok(frames >= 3, `only ${frames} frames were drawn during the search`);
  assert.equal(await page.text(".word"), lost);

  // Many dropped searches don't spoil the last, and nor does a hint that's dropped beside it.
  await page.press(..."zyzyzyzy", "h", "Escape");
  await page.waitFor(".word", lost);

  // A hint and the lookout can search at once.
  await page.press("b", "h");
  await page.waitFor(".hint", "This way, you can finish in 11 more waves.");
  await page.waitFor(".word", "Par is still in reach.");
});
