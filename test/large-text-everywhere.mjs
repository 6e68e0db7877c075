#!/usr/bin/env node
// Looks for anything overprinted or cut off, in each of the page's fullest states, with each font
// size, on the screens where a layout is tightest.
import assert from "node:assert/strict";
import { inspect } from "./support/layout.mjs";
import { withPage } from "./support/page.mjs";

const fontSizes = [16, 17, 20, 24];
const common = [[360, 640], [390, 844], [768, 1024], [1280, 720], [1366, 768], [1920, 1080]];

// The widths, in pixels, at which site/layouts.css changes the layout. Some are in ems there.
const changes = fontSize => [800, 1100, ...[22.5, 40, 50].map(ems => Math.ceil(ems * fontSize))];

const longestPreview =
  "Teranga's bow, Gaïndé's stern, Ndèye's bow, Ndèye's bow, Teranga's bow, Fatou's stern, "
  + "Fatou's bow, Teranga's stern, Fatou's stern, Teranga's bow, Jàmm's bow";
const lossAtCapSkirring =
  "Teranga's stern, Jàmm's stern, Jàmm's stern, Jàmm's stern, Jàmm's stern";
const parAtBargny =
  "Jàmm's stern, Teranga's bow, Teranga's stern, Teranga's stern, Gaïndé's stern, Jàmm's bow";
const parAtGuetNdar =
  "Gaïndé's stern, Jàmm's bow, Ndèye's bow, Ndèye's stern, Ndèye's stern, Jàmm's stern, "
  + "Fatou's bow, Fatou's bow, Fatou's stern, Teranga's stern, Jàmm's bow";

const faults = [];

async function check(page, state) {
  // A dialog fades in.
  await page.run(() => Promise.all(
    document.querySelector("dialog")?.getAnimations().map(fade => fade.finished) ?? [],
  ));

  const usual = {};
  for (const fontSize of fontSizes) {
    const tightest = new Set(changes(fontSize).flatMap(width => [width - 1, width]));
    const own = [...tightest].filter(width => width >= 360).map(width => [width, 640]);
    for (const [width, height] of [...common, ...own]) {
      await page.setScreen(width, height, fontSize);
      const found = await page.run(inspect);
      if (fontSize === 16) usual[[width, height]] = found.sizes;
      for (const [text, size] of Object.entries(fontSize > 16 && usual[[width, height]] || {})) {
        if (!(found.sizes[text] > size)) found.faults.push(`${text} is gone, or no larger`);
      }

      const where = `${state}, on ${width} by ${height}, at ${fontSize}`;
      faults.push(...new Set(found.faults.map(fault => `${where}: ${fault}`)));
    }
  }
}

// A finger gets larger buttons than a mouse, and a mouse gets a scroll bar.
await Promise.all([false, true].map(hasTouch => withPage(async page => {
  await page.send("Emulation.setTouchEmulationEnabled", { enabled: hasTouch });
  await page.send("Emulation.setScrollbarsHidden", { hidden: hasTouch });
  const checkState = state => check(page, `${state} by ${hasTouch ? "touch" : "mouse"}`);

  await page.open("Guet Ndar", longestPreview, { isHelped: true, lookout: true });
  await page.press("3");
  await page.waitFor(".word", "They can't");
  await checkState("the longest preview");

  const best = { logbook: { bests: { Soumbédioune: 6, Joal: "x" } } };
  await page.open("Soumbédioune", "Teranga's bow", best);
  await page.waitFor(".word", "Off, to keep");
  await checkState("the longest name and the notices");

  // This end is in the first column, so its tag is at the edge of the board.
  await page.open("Djiffer");
  await page.press("1");
  await checkState("a tag");

  await page.open("Cap Skirring", lossAtCapSkirring, { isHelped: true });
  await checkState("a loss");

  // Guet Ndar has a boat as far out as one can land, and Bargny has the widest button.
  await page.open("Bargny", parAtBargny);
  await page.waitFor(".unaided", "Unaided!");
  await checkState("Bargny's card");
  await page.open("Guet Ndar", parAtGuetNdar);
  await page.waitFor(".unaided", "Unaided!");
  await checkState("Guet Ndar's card");

  const stages = ["Cap Skirring", "Soumbédioune", "Guet Ndar", new Date().toLocaleDateString("sv")];
  await page.open("2027-05-28", "", { pennants: { stages } });
  await page.press("h");
  await page.waitFor(".hint", "This way");
  await checkState("a day's hint");
  await page.press("c");
  await checkState("the map");

  await page.open("Guet Ndar");
  await page.press("?");
  await page.run(() => document.querySelector("summary").click());
  await checkState("the help");
})));

assert.equal(faults.length, 0, `${faults.length} faults:\n${faults.join("\n")}`);
