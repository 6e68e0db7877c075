#!/usr/bin/env node
// Judges the forecast by its pixels, so it doesn't matter which rule of a style sheet painted them.
import assert from "node:assert/strict";
import { withPage } from "./support/page.mjs";

// A wave's picture takes in this many rows above and below it.
const margin = 4;

// For each wave, the lightness of its pixels from 0 to 1, in rows. Hue is left out.
async function photograph(page) {
  await page.run(() => Promise.all(
    document.querySelector(".forecast").getAnimations({ subtree: true }).map(fade => fade.finished),
  ));
  const { data } = await page.send("Page.captureScreenshot");
  return page.run(async (png, margin) => {
    const bytes = Uint8Array.from(atob(png), letter => letter.charCodeAt(0));
    const picture = await createImageBitmap(new Blob([bytes]));
    const pen = new OffscreenCanvas(picture.width, picture.height).getContext("2d");
    pen.filter = "grayscale(1)";
    pen.drawImage(picture, 0, 0);
    return [...document.querySelectorAll(".forecast li")].map(wave => {
      const box = wave.getBoundingClientRect();
      const [left, top, right, bottom] = [box.left, box.top, box.right, box.bottom].map(Math.round);
      return Array.from({ length: bottom - top + 2 * margin }, (_, y) => {
        const row = pen.getImageData(left, top - margin + y, right - left, 1).data;
        return Array.from({ length: right - left }, (_, x) => row[4 * x] / 255);
      });
    });
  }, data, margin);
}

function contrast(pixels) {
  return Math.max(...pixels) - Math.min(...pixels);
}

function judge(wave) {
  // The sides are left out, since a neighbor's frame may reach them.
  const strength = contrast(wave.slice(margin, -margin).flatMap(row => row.slice(2, -2)));
  return strength < 0.35 ? "faded" : strength > 0.6 ? "clear" : "unsure";
}

// The positions of the waves that have a strong line both above and below them.
function framed(waves) {
  const hasLine = rows => contrast(rows.map(row => row[row.length >> 1])) > 0.6;
  const hasFrame = wave => hasLine(wave.slice(0, margin)) && hasLine(wave.slice(-margin));
  return [...waves.keys()].filter(i => hasFrame(waves[i]));
}

// The positions of the waves, from `first` on, whose right edge goes from light to dark many times.
// The next wave's frame may cover the left edge of the one after it.
function dashed(waves, first) {
  const isDashed = wave => {
    const edge = wave.slice(margin + 8, -margin - 8).map(row => row.at(-1));
    return edge.filter((pixel, y) => y > 0 && edge[y - 1] - pixel > 0.3).length >= 4;
  };
  return [...waves.keys()].filter(i => i >= first && isDashed(waves[i]));
}

async function expectSpent(page, spent, where) {
  await page.waitFor(".tally", `${spent} of 5`);
  const waves = await photograph(page);
  const expected = [0, 1, 2, 3, 4].map(i => i < spent ? "faded" : "clear");
  assert.deepEqual(waves.map(judge), expected, `${where}, with ${spent} spent: ${waves.map(judge)}`);

  const next = spent < 5 ? [spent] : [];
  assert.deepEqual(framed(waves), next, `${where}, with ${spent} spent: [${framed(waves)}] framed`);

  const [spare, marked] = [[2, 3, 4].filter(i => i >= spent), dashed(waves, spent)];
  assert.deepEqual(marked, spare, `${where}, with ${spent} spent: [${marked}] dashed`);
}

// Plays Cap Skirring to the end of its tide, and takes that back.
async function checkWholeTide(page, where) {
  await page.open("Cap Skirring");
  await expectSpent(page, 0, where);
  for (const [i, boat] of ["1", "2", "2", "2", "2"].entries()) {
    await page.press(boat, "w");
    await expectSpent(page, i + 1, where);
  }
  await page.press("z");
  await expectSpent(page, 4, where);
  await page.press("r");
  await expectSpent(page, 0, where);
}

await withPage(async page => {
  for (const [width, height] of [[1280, 800], [360, 640]]) {
    await page.setScreen(width, height);
    for (const forced of ["none", "active"]) {
      for (const scheme of ["light", "dark"]) {
        await page.setMedia({ "forced-colors": forced, "prefers-color-scheme": scheme });
        await checkWholeTide(page, `${width} by ${height}, ${scheme}, forced colors ${forced}`);
      }
    }
  }
});
