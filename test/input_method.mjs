#!/usr/bin/env node
// Writing a message with an input method, which a page test doesn't have.
import assert from "node:assert/strict";
import { in_chromium } from "./support/chromium.mjs";

async function show_drafts(tab, drafts) {
  for (const text of drafts) {
    await tab.send("Input.imeSetComposition", { text, selectionStart: text.length, selectionEnd: text.length });
    await tab.drawn();
  }
}

// Choosing no text gives the drafts up.
async function compose(tab, drafts, chosen) {
  await show_drafts(tab, drafts);
  await (chosen ? tab.type(chosen) : show_drafts(tab, [""]));
}

const letter_by_letter = word => [...word].map((_, i) => word.slice(0, i + 1));

const pinyin = letter_by_letter("shengrikuaile");

// Every notice about the message's length from now on, even one that has since gone.
const watch_notices = tab => tab.run(() => {
  const seen = window.notices = new Set();
  new MutationObserver(() => document.querySelectorAll(".toast").forEach(toast => seen.add(toast)))
    .observe(document.body, { childList: true, subtree: true });
});

const counts_refused = tab => tab.run(() =>
  [...notices].flatMap(toast => toast.textContent.match(/that would make (\d+)\./)?.[1] ?? []).map(Number));

const in_box = tab => tab.run(() => document.querySelector("#message").value);

async function expect_saved_and_sent(tab, message) {
  assert.equal(await in_box(tab), message);
  const link = await tab.link();
  await tab.visit();
  await tab.click("Message");
  assert.equal(await in_box(tab), message);
  await tab.visit(link);
  await expect_sent(tab, message);
}

async function expect_sent(tab, message) {
  await tab.click("Open it for me");
  await tab.until(() => !!document.querySelector(".transcript"));
  assert.equal(await tab.run(() => document.querySelector(".transcript").textContent), message);
}

async function only_the_chosen_word_counts(tab) {
  for (const [count, added, refused] of [[297, "", [301]], [290, "生日快乐", []], [296, "生日快乐", []]]) {
    const before = "好".repeat(count);
    await tab.write_card(before);
    await watch_notices(tab);
    await compose(tab, pinyin, "");
    assert.equal(await in_box(tab), before);
    await compose(tab, pinyin, "生日快乐");
    assert.deepEqual(await counts_refused(tab), refused);
    await expect_saved_and_sent(tab, before + added);
  }
}

const select = (tab, from, to) =>
  tab.run((from, to) => document.querySelector("#message").setSelectionRange(from, to), from, to);

// Drafts that are longer than what's chosen, as long, and shorter.
const words = [
  [["s", "sheng ri", "sheng ri kuai le"], "生日快乐"],
  [["ㅎ", "하", "한"], "한"],
  [["´"], "é"],
  [["t", "th"], "thanks"],
];

// Whatever is typed and wherever, the card is as if the chosen text had been pasted, or else as it was.
async function drafts_leave_no_trace(tab) {
  await tab.write_card(" ");
  for (const [drafts, word] of words) {
    for (const [place, selected] of [["end", 0], ["middle", 0], ["middle", 1]]) {
      for (const [chosen, total] of [[word, 300], [word, 301], ["", 300]]) {
        const size = total - word.length + selected;
        if (size > 300) continue;
        const before = "好 ".repeat(150).slice(0, size), at = place == "end" ? size : 10;
        const is_taken = chosen != "" && total <= 300;
        const what = `${drafts} and "${chosen}" for ${total}, over ${selected} at the ${place}`;
        await select(tab, 0, 300);
        await tab.type(before);
        const link = await tab.link();
        await watch_notices(tab);
        await select(tab, at, at + selected);
        await compose(tab, drafts, chosen);
        const after = is_taken ? before.slice(0, at) + chosen + before.slice(at + selected) : before;
        assert.equal(await in_box(tab), after, `The box is wrong after ${what}.`);
        assert.equal(await tab.link() != link, is_taken, `The link is wrong after ${what}.`);
        assert.deepEqual(await counts_refused(tab), total > 300 ? [301] : [], `Wrong notices after ${what}.`);
        const caret = await tab.run(() => document.querySelector("#message").selectionStart);
        assert.equal(caret, at + (is_taken ? chosen.length : 0), `The caret is wrong after ${what}.`);

        // The notice would still show in the next round.
        if (total > 300) {
          await tab.visit();
          await tab.click("Message");
          assert.equal(await in_box(tab), before, `The saved card is wrong after ${what}.`);
        }
      }
    }
  }
}

// Korean leaves its last syllable as a draft, and a phone's keyboard its last word.
async function leaving_the_box_keeps_a_draft(tab) {
  await tab.write_card("사");
  await show_drafts(tab, ["ㄹ", "라", "랑"]);
  await tab.click("Preview");
  await tab.until(() => !!document.querySelector(".gift"));
  await expect_sent(tab, "사랑");
}

// Plays events that Chromium's emulation can't cause. Each has its type, what the box then holds, and
// its other fields.
async function play(tab, events) {
  for (const event of events) {
    await tab.run((type, value, fields) => {
      const box = document.querySelector("#message");
      if (value != null) box.value = value;
      box.dispatchEvent(new (type == "input" ? InputEvent : CompositionEvent)(type, { bubbles: true, ...fields }));
    }, ...event);
    await tab.drawn();
  }
}

// A phone's keyboard makes a draft of the word at the caret, without selecting it.
async function a_word_that_is_taken_up_again_can_be_deleted(tab) {
  await tab.write_card("Hi Mum");
  await play(tab, [
    ["compositionstart"],
    ["input", "Hi M", { isComposing: true }],
    ["input", "Hi ", { isComposing: true }],
    ["compositionend"],
  ]);
  await expect_saved_and_sent(tab, "Hi ");
}

// Some browsers report the chosen text after the composition has ended.
async function a_late_input_is_refused_once(tab) {
  const before = "好".repeat(297);
  await tab.write_card(before);
  await watch_notices(tab);
  await play(tab, [
    ["compositionstart"],
    ["input", `${before}she`, { isComposing: true }],
    ["compositionend", `${before}生日快乐`, { data: "生日快乐" }],
    ["input", `${before}生日快乐`],
  ]);
  assert.deepEqual(await counts_refused(tab), [301]);
  await expect_saved_and_sent(tab, before);
}

await in_chromium(async tab => {
  await only_the_chosen_word_counts(tab);
  await drafts_leave_no_trace(tab);
  await leaving_the_box_keeps_a_draft(tab);
  await a_word_that_is_taken_up_again_can_be_deleted(tab);
  await a_late_input_is_refused_once(tab);
});
