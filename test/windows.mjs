#!/usr/bin/env node
// The friend's screen, in a browser whose scroll bars take up room.
import assert from "node:assert/strict";
import { in_chromium } from "./support/chromium.mjs";

const box_of = (tab, selector) =>
  tab.run(selector => document.querySelector(selector).getBoundingClientRect().toJSON(), selector);

async function open_card(tab) {
  await tab.click("Open it for me");
  await tab.until(() => document.querySelector(".hint").textContent.startsWith("You found it!"));
}

async function three_lines_leave_the_card_in_place(tab) {
  await tab.write_card("Dear Mum\nHappy birthday\nLove Tom");
  await tab.visit(await tab.link());
  const card = await box_of(tab, ".cloth-card");
  await open_card(tab);
  assert(await tab.run(() => document.documentElement.clientWidth < innerWidth), "There's no scroll bar.");
  assert.deepEqual(await box_of(tab, ".cloth-card"), card);
  const lines = await tab.run(() => {
    const range = new Range();
    range.selectNodeContents(document.querySelector(".transcript"));
    return [...range.getClientRects()].filter(line => line.width > 0).map(line => line.toJSON());
  });
  assert.equal(lines.filter(line => card.bottom < line.top && line.bottom <= 900).length, 3);
  await tab.click("Zip it up");
  assert.deepEqual(await box_of(tab, ".cloth-card"), card);
}

await in_chromium(async tab => {
  await three_lines_leave_the_card_in_place(tab);
});
