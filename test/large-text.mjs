#!/usr/bin/env node
// Plays with the browser's font size turned up, which a page test can't do.
import assert from "node:assert/strict";
import { inspect } from "./support/layout.mjs";
import { withPage } from "./support/page.mjs";

async function expectNoFault(page, where) {
  const { faults } = await page.run(inspect);
  assert.deepEqual(faults, [], `${where}: ${faults.join(", ")}`);
}

// Clicks with the mouse, so whatever is on top there gets the click.
async function click(page, selector) {
  const point = await page.run(selector => {
    const element = document.querySelector(selector);
    element.scrollIntoView({ block: "nearest" });
    const { x, y, width, height } = element.getBoundingClientRect();
    return { x: x + width / 2, y: y + height / 2 };
  }, selector);
  for (const type of ["mousePressed", "mouseReleased"]) {
    await page.send("Input.dispatchMouseEvent", { type, ...point, button: "left", clickCount: 1 });
  }
}

await withPage(async page => {
  for (const fontSize of [24, 20]) {
    for (const [width, height] of [[800, 640], [900, 700], [1024, 768], [1280, 720]]) {
      const where = `${width} by ${height}, at ${fontSize}`;
      await page.setScreen(width, height, fontSize);
      await page.open("Cap Skirring");
      await expectNoFault(page, where);

      for (let wave = 0; wave < 2; wave++) {
        await click(page, "#end-0-stern");
        await page.waitFor(".guidance", "Holding Teranga's stern");
        await click(page, "#end-0-stern");
      }

      await page.waitFor(".unaided", "Unaided!");
      await expectNoFault(page, `${where}, after the win`);
    }
  }

  await page.setScreen(360, 640, 20);
  await page.open("Cap Skirring");
  await click(page, "#end-0-stern");
  await expectNoFault(page, "360 by 640, at 20");

  // The notice of a damaged save is in view, and keys still work once it has gone.
  await page.setScreen(360, 640, 24);
  await page.open("Cap Skirring", "", { pennants: { stages: [7] } });
  await page.run(() => new Promise(requestAnimationFrame));
  const notice = await page.run(() => document.querySelector(".notice").getBoundingClientRect().toJSON());
  assert.ok(notice.top >= 0 && notice.bottom <= 640, "the notice is out of view");
  await page.press("h");
  await page.waitFor(".hint", "This way");
  await page.press("w", "z", "y");
  await page.waitFor(".tally", "1 of 5");
});
