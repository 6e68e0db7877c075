#!/usr/bin/env node
// Asks for hints with real workers, which a page test only imitates.
import { fullMotion, withPage } from "./support/page.mjs";
import { searchOfflineThenOnline } from "./support/search.mjs";

await withPage(async page => {
  await page.setMedia(fullMotion);
  await searchOfflineThenOnline(page, {
    askKey: "h",
    dismissKey: "Escape",
    control: ".buttons button:last-child",
    status: ".hint",
    waiting: "Looking for a way…",
    answer: "They can't all be landed from here. Undo 2 waves.",
    dismissed: undefined,
  });

  // Stopping a search ends its worker, and the next search still runs.
  await page.press("Escape", "h", "z", "z", "h");
  await page.waitFor(".hint", "This way, you can finish in 11 more waves.");
});
