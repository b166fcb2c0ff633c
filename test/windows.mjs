#!/usr/bin/env node
// The friend's screen, in a browser whose scroll bars take up room.
import assert from "node:assert/strict";
import { in_chromium } from "./support/chromium.mjs";

const box_of = (tab, selector) =>
  tab.run(selector => document.querySelector(selector).getBoundingClientRect().toJSON(), selector);

async function open_card(tab) {
  await tab.click("Open it for me");
  await tab.until(() => document.querySelector(".hint").textContent.startsWith("You found it!"));
}

async function three_lines_leave_the_card_in_place(tab) {
  await tab.write_card("Dear Mum\nHappy birthday\nLove Tom");
  await tab.visit(await tab.link());
  const card = await box_of(tab, ".cloth-card");
  await open_card(tab);
  assert(await tab.run(() => document.documentElement.clientWidth < innerWidth), "There's no scroll bar.");
  assert.deepEqual(await box_of(tab, ".cloth-card"), card);
  const lines = await tab.run(() => {
    const range = new Range();
    range.selectNodeContents(document.querySelector(".transcript"));
    return [...range.getClientRects()].filter(line => line.width > 0).map(line => line.toJSON());
  });
  assert.equal(lines.filter(line => card.bottom < line.top && line.bottom <= 900).length, 3);
  await tab.click("Zip it up");
  assert.deepEqual(await box_of(tab, ".cloth-card"), card);
}

// These are on both sides of each size at which the layout changes.
const widths = [320, 360, 384, 420, 480, 575, 576, 600, 601, 740, 860, 861, 1280];
const heights = [320, 360, 400, 480, 481, 600, 900];

const overlap = (a, b) => a.left < b.right && b.left < a.right && a.top < b.bottom && b.top < a.bottom;

// Expects the screen to fit each window, and returns where the card is in each.
async function card_in_each_window(tab) {
  const cards = {};
  for (const width of widths) {
    for (const height of heights) {
      await tab.resize(width, height);
      const size = `${width} by ${height}`;
      const { parts, room, is_too_wide } = await tab.run(() => {
        scrollTo(0, 0);
        const parts = [...document.querySelectorAll(".cloth-card, header > *")];
        const buttons = document.querySelectorAll("header > :is(button, a)");
        return {
          parts: parts.map(part => part.getBoundingClientRect().toJSON()),
          room: document.documentElement.clientWidth,
          is_too_wide: [document.documentElement, ...buttons].some(it => it.scrollWidth > it.clientWidth),
        };
      });
      assert.equal(parts.length, 6);
      assert(!is_too_wide, `At ${size}, the page or a label is too wide.`);
      for (const [i, part] of parts.entries()) {
        const is_in_view = part.left >= 0 && part.right <= room && part.top >= 0 && part.bottom <= height;
        assert(is_in_view, `At ${size}, part ${i} is out of view.`);
        assert(!parts.slice(0, i).some(other => overlap(other, part)), `At ${size}, part ${i} overlaps.`);
      }

      cards[size] = parts.at(-1);
      assert(cards[size].width >= 150, `At ${size}, the card is tiny.`);
    }
  }

  return cards;
}

async function every_window_fits_and_keeps_the_card_in_place(tab, message, is_touch) {
  await tab.write_card(message);
  await tab.send("Emulation.setTouchEmulationEnabled", { enabled: is_touch });

  // The last button has one label in Preview, and another for a friend.
  if (is_touch) await tab.visit(await tab.link()); else await tab.click("Preview");
  await tab.until(() => !!document.querySelector(".gift"));
  const shut = await card_in_each_window(tab);
  await open_card(tab);
  for (const [size, card] of Object.entries(await card_in_each_window(tab))) {
    assert.deepEqual(card, shut[size], `At ${size}, the card moved.`);
  }

  await tab.send("Emulation.setTouchEmulationEnabled", { enabled: false });
}

await in_chromium(async tab => {
  await three_lines_leave_the_card_in_place(tab);

  // A blank message is none, and that card is laid out in another way.
  for (const message of [" ", `${"W".repeat(100)}${" ".repeat(150)}!${"\nx".repeat(24)}`]) {
    for (const is_touch of [false, true]) {
      await every_window_fits_and_keeps_the_card_in_place(tab, message, is_touch);
    }
  }
});
