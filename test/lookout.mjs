#!/usr/bin/env node
// Posts the lookout with real workers, which a page test only imitates.
import { withPage } from "./support/page.mjs";
import { searchOfflineThenOnline } from "./support/search.mjs";

const lost = "They can't all be landed from here.";

await withPage(async page => {
  await searchOfflineThenOnline(page, {
    askKey: "l",
    dismissKey: "l",
    control: "[role=switch]",
    status: ".word",
    waiting: "Looking out…",
    answer: lost,
    dismissed: "",
  });

  // Many dropped searches don't spoil the last, and nor does a hint that's dropped beside it.
  await page.press(..."zyzyzyzy", "h", "Escape");
  await page.waitFor(".word", lost);

  // A hint and the lookout can search at once.
  await page.press("b", "h");
  await page.waitFor(".hint", "This way, you can finish in 11 more waves.");
  await page.waitFor(".word", "Par is still in reach.");
});
