#!/usr/bin/env node
// Looks for anything overprinted or cut off, in each of the page's fullest states, with each font
// size, on the screens where a layout is tightest.
import assert from "node:assert/strict";
import { inspect } from "./support/layout.mjs";
import { withPage } from "./support/page.mjs";

const fontSizes = [16, 17, 20, 24];
const common = [
  [360, 640], [390, 844], [799, 640], [768, 1024], [800, 640], [1280, 720], [1366, 768], [1920, 1080],
];

// The layout changes at these widths, in ems.
const changes = [22.5, 40, 50, 68.75];

const holds = text => text.split(" ").map(
  ([boat, end]) => ({ boat: Number(boat), end: end === "b" ? "bow" : "stern" }),
);

const faults = [];

async function check(page, state) {
  // A dialog fades in.
  await page.run(() => Promise.all(
    document.querySelector("dialog")?.getAnimations().map(fade => fade.finished) ?? [],
  ));

  const usual = {};
  for (const fontSize of fontSizes) {
    const tightest = changes.flatMap(ems => [-1, 0].map(less => Math.ceil(ems * fontSize) + less));
    const own = tightest.filter(width => width >= 360).map(width => [width, 640]);
    for (const [width, height] of [...common, ...own]) {
      await page.setScreen(width, height, fontSize);
      const found = await page.run(inspect);
      if (fontSize === 16) usual[[width, height]] = found.sizes;
      for (const [text, size] of Object.entries(fontSize > 16 && usual[[width, height]] || {})) {
        if (!(found.sizes[text] > size)) found.faults.push(`${text} is gone, or no larger`);
      }

      const where = `${state}, on ${width} by ${height}, at ${fontSize}`;
      faults.push(...new Set(found.faults.map(fault => `${where}: ${fault}`)));
    }
  }
}

const unhelped = stage => ({ extras: { [stage]: { is_helped: false } } });

// A finger gets larger buttons than a mouse, and a mouse gets a scroll bar.
await Promise.all([false, true].map(hasTouch => withPage(async page => {
  const features = [{ name: "prefers-reduced-motion", value: "reduce" }];
  await page.send("Emulation.setEmulatedMedia", { features });
  await page.send("Emulation.setTouchEmulationEnabled", { enabled: hasTouch });
  await page.send("Emulation.setScrollbarsHidden", { hidden: hasTouch });
  const look = state => check(page, `${state} by ${hasTouch ? "touch" : "mouse"}`);

  await page.open("Guet Ndar", holds("0b 2s 4b 4b 0b 3s 3b 0s 3s 0b 1b"), { lookout: true });
  await page.press("3");
  await page.waitFor(".word", "They can't");
  await look("the longest preview");

  const best = { logbook: { bests: { Soumbédioune: 6, Joal: "x" } } };
  await page.open("Soumbédioune", holds("0b"), { ...unhelped("Soumbédioune"), ...best });
  await page.waitFor(".word", "Off, to keep");
  await look("the longest name and the notices");

  // This end is in the first column, so its tag is at the edge of the board.
  await page.open("Djiffer", []);
  await page.press("1");
  await look("a tag");

  await page.open("Cap Skirring", holds("0s 1s 1s 1s 1s"));
  await look("a loss");

  // Guet Ndar has a boat as far out as one can land, and Bargny has the widest button.
  await page.open("Bargny", holds("1s 0b 0s 0s 2s 1b"), unhelped("Bargny"));
  await page.waitFor(".unaided", "Unaided!");
  await look("Bargny's card");
  await page.open("Guet Ndar", holds("2s 1b 4b 4s 4s 1s 3b 3b 3s 0s 1b"), unhelped("Guet Ndar"));
  await page.waitFor(".unaided", "Unaided!");
  await look("Guet Ndar's card");

  const stages = ["Cap Skirring", "Soumbédioune", "Guet Ndar", new Date().toLocaleDateString("sv")];
  await page.open("2027-05-28", [], { pennants: { stages } });
  await page.press("h");
  await page.waitFor(".hint", "This way");
  await look("a day's hint");
  await page.press("c");
  await look("the map");

  await page.open("Guet Ndar", []);
  await page.press("?");
  await page.run(() => document.querySelector("summary").click());
  await look("the help");
})));

assert.equal(faults.length, 0, `${faults.length} faults:\n${faults.join("\n")}`);
