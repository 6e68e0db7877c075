// What hint.mjs and lookout.mjs both expect of a search.
import assert from "node:assert/strict";
import { noNetwork } from "./page.mjs";

// Opens the position with the longest search that's been found, and asks about it twice. `askKey`
// and `control` each ask, and `dismissKey` takes the answer away. `status` says `waiting`, then
// `answer`, and `dismissed` once that has gone.
export async function searchOfflineThenOnline(page, search) {
  const { askKey, dismissKey, control, status, waiting, answer, dismissed } = search;
  await page.open("Guet Ndar", "Fatou's bow, Teranga's bow", { isHelped: true });

  // The worker's script is fetched at the first search, so the page has to run this one itself.
  page.fault = noNetwork;
  await page.press(askKey);
  await page.waitFor(status, answer);
  await page.press(dismissKey);
  assert.equal(await page.text(status), dismissed);

  // With the network back, frames go on being drawn during the search.
  page.fault = null;
  await expectNoPause(page, control, status, waiting);
  assert.equal(await page.text(status), answer);
}

// Clicks a control, and expects frames to be drawn for as long as `status` says `waiting`.
async function expectNoPause(page, control, status, waiting) {
  const gaps = await page.run(async (control, status, waiting) => {
    document.querySelector(control).click();
    const gaps = [];
    do {
      const began = performance.now();
      await new Promise(requestAnimationFrame);
      gaps.push(performance.now() - began);
    } while (document.querySelector(status).textContent === waiting);
    return gaps;
  }, control, status, waiting);
  assert.ok(gaps.length > 3, `only ${gaps.length} frames were drawn during the search`);

  // A few frames come before and after a search that pauses the page, too.
  const [longest, whole] = [Math.max(...gaps), gaps.reduce((sum, gap) => sum + gap)];
  assert.ok(longest < whole * 2 / 3, `the page paused for ${longest} of the search's ${whole} ms`);
}
