#!/usr/bin/env node
// Writing a message with an input method, which a page test doesn't have.
import assert from "node:assert/strict";
import { in_chromium } from "./support/chromium.mjs";

// Shows each draft in turn, and then chooses some text. Choosing none gives the drafts up.
async function compose(tab, drafts, chosen) {
  for (const text of chosen ? drafts : [...drafts, ""]) {
    await tab.send("Input.imeSetComposition", { text, selectionStart: text.length, selectionEnd: text.length });
    await tab.drawn();
  }

  if (chosen) await tab.type(chosen);
}

const letter_by_letter = word => [...word].map((_, i) => word.slice(0, i + 1));

const pinyin = letter_by_letter("shengrikuaile");

// Every notice about the message's length from now on, even one that has since gone.
const watch_notices = tab => tab.run(() => {
  const seen = window.notices = new Set();
  new MutationObserver(() => document.querySelectorAll(".toast").forEach(toast => seen.add(toast)))
    .observe(document.body, { childList: true, subtree: true });
});

const counts_refused = tab => tab.run(() =>
  [...notices].flatMap(toast => toast.textContent.match(/that would make (\d+)\./)?.[1] ?? []).map(Number));

const in_box = tab => tab.run(() => document.querySelector("#message").value);

async function expect_saved_and_sent(tab, message) {
  assert.equal(await in_box(tab), message);
  const link = await tab.link();
  await tab.visit();
  await tab.click("Message");
  assert.equal(await in_box(tab), message);
  await tab.visit(link);
  await tab.click("Open it for me");
  await tab.until(() => !!document.querySelector(".transcript"));
  assert.equal(await tab.run(() => document.querySelector(".transcript").textContent), message);
}

async function only_the_chosen_word_counts(tab) {
  for (const [count, added, refused] of [[297, "", [301]], [290, "生日快乐", []], [296, "生日快乐", []]]) {
    const before = "好".repeat(count);
    await tab.write_card(before);
    await watch_notices(tab);
    await compose(tab, pinyin, "");
    assert.equal(await in_box(tab), before);
    await compose(tab, pinyin, "生日快乐");
    assert.deepEqual(await counts_refused(tab), refused);
    await expect_saved_and_sent(tab, before + added);
  }
}

await in_chromium(async tab => {
  await only_the_chosen_word_counts(tab);
});
