#!/usr/bin/env node
// Asks for help once the page has opened, but no worker can be had.
import assert from "node:assert/strict";
import { noNetwork, withPage } from "./support/page.mjs";

const answering = (status, type, body) => response =>
  response.writeHead(status, { "content-type": type }).end(body);

// What may become of every request after the page has opened.
const faults = {
  "no network": noNetwork,
  "another release": answering(404, "text/plain", "Not found"),
  "another release, on a host that answers with its page": answering(200, "text/html", "<p>"),
  "a script that breaks": answering(200, "text/javascript", "throw new Error()"),
  "a worker that dies at work": answering(200, "text/javascript", "onmessage = () => { die() }"),
};

await withPage(async page => {
  for (const [name, fault] of Object.entries(faults)) {
    console.log(`With ${name}`);
    const open = async (...game) => {
      page.fault = null;
      await page.open(...game);
      page.fault = fault;
    };

    await open("Kafountine");
    await page.press("h");
    await page.waitFor(".hint", "This way, you can finish in 4 more waves.");
    await page.press("l");
    await page.waitFor(".word", "Par is still in reach.");
    await page.press("l");

    await open("Cap Skirring", "Teranga's bow, Jàmm's bow", { isHelped: true });
    await page.press("l", "h");
    await page.waitFor(".hint", "They can't all be landed from here. Undo 1 wave.");
    await page.waitFor(".word", "They can't all be landed from here.");
    await page.press("b");
    await page.waitFor(".word", "Par is gone. The best now is 3 waves.");
    await page.press("l");

    // Either answer is help.
    for (const [asking, selector, answer, leaving, honors] of [
      [["h"], ".hint", "This way", ["Escape"], undefined],
      [["l"], ".word", "Par is still in reach.", ["l"], undefined],
      [[], ".tally", "1 of 5", [], "Unaided!"],
    ]) {
      await open("Cap Skirring");
      await page.press("1", "w", ...asking);
      await page.waitFor(selector, answer);
      await page.press(...leaving, "1", "w");
      await page.waitFor(".result p", "You took 2 waves.");
      assert.equal(await page.text(".unaided"), honors);
    }
  }

  // A press that's made during the pause drops the search, which then isn't help.
  page.fault = null;
  await page.open("Guet Ndar");
  page.fault = noNetwork;
  await page.run(() => {
    // This can only run once the pause is over.
    new PerformanceObserver(() => {
      const escape = new KeyboardEvent("keydown", { key: "Escape", bubbles: true });
      document.querySelector("main").dispatchEvent(escape);
    }).observe({ type: "longtask" });
  });
  await page.press("h");
  await page.waitFor(".guidance", "Pick the ring");
  assert.equal(await page.text(".buttons button:enabled"), "Hint");
});
