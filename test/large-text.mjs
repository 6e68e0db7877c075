#!/usr/bin/env node
// Plays with the browser's font size turned up, which a page test can't do.
import assert from "node:assert/strict";
import { withPage } from "./support/page.mjs";

// Where each match is on the page, however that's scrolled.
const boxes = (page, selector) => page.run(
  selector => [...document.querySelectorAll(selector)].map(element => {
    const { left, right, top, bottom } = element.getBoundingClientRect();
    return { left, right, top: top + scrollY, bottom: bottom + scrollY };
  }),
  selector,
);

const overlap = (a, b) =>
  a.left < b.right && b.left < a.right && a.top < b.bottom && b.top < a.bottom;

// Clicks with the mouse, so whatever is on top there gets the click.
async function click(page, selector) {
  const point = await page.run(selector => {
    const element = document.querySelector(selector);
    element.scrollIntoView({ block: "nearest" });
    const { x, y, width, height } = element.getBoundingClientRect();
    return { x: x + width / 2, y: y + height / 2 };
  }, selector);
  for (const type of ["mousePressed", "mouseReleased"]) {
    await page.send("Input.dispatchMouseEvent", { type, ...point, button: "left", clickCount: 1 });
  }
}

await withPage(async page => {
  for (const fontSize of [24, 20]) {
    for (const [width, height] of [[800, 640], [900, 700], [1024, 768], [1280, 720]]) {
      const where = `${width} by ${height}, at ${fontSize}`;
      await page.setScreen(width, height, fontSize);
      await page.open("Cap Skirring");
      const [board] = await boxes(page, ".board");
      assert.ok(board.right - board.left >= 9 * 24, `${where}: the squares are too small`);

      for (let wave = 0; wave < 2; wave++) {
        await click(page, "#end-0-stern");
        await page.waitFor(".guidance", "Holding Teranga's stern");
        await click(page, "#end-0-stern");
      }

      await page.waitFor(".unaided", "Unaided!");
      const [card, ...boats] = [...await boxes(page, ".result"), ...await boxes(page, ".pirogue")];
      assert.ok(card.top >= 0 && card.left >= 0 && card.right <= width, `${where}: card cut off`);
      assert.ok(!boats.some(boat => overlap(boat, card)), `${where}: the card covers a boat`);
    }
  }

  await page.setScreen(360, 640, 20);
  await page.open("Cap Skirring");
  await click(page, "#end-0-stern");
  assert.ok(!overlap(...await boxes(page, ".tally, .key")), "the key overprints the tally");

  // The notice of a damaged save is in view, and keys still work once it has gone.
  await page.setScreen(360, 640, 24);
  await page.open("Cap Skirring", "", { pennants: { stages: [7] } });
  await page.run(() => new Promise(requestAnimationFrame));
  const [[notice], scrolled] = [await boxes(page, ".notice"), await page.run(() => scrollY)];
  assert.ok(scrolled <= notice.top && notice.bottom <= scrolled + 640, "the notice is out of view");
  await page.press("h");
  await page.waitFor(".hint", "This way");
  await page.press("w", "z", "y");
  await page.waitFor(".tally", "1 of 5");
});
