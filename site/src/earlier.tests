// Cards as earlier builds wrote them. The sample is from before there was a Message tool.
import json
import test_tabs { BrowserTab, css }
import ./gestures { dear_nan, open_calm, tap_slider }
import ./reading { marks_on, message_lines, words_on }
import ./rules/link

with test_tabs

const code: Str = embed "earlier/sample.link"
const saved: Str = embed "earlier/sample.json"
const punctuated: Str = embed "earlier/punctuated.link"

type Source = sealed_link | bare_link | browser

fn open_from(source: Source) -> BrowserTab {
  match source {
    :sealed_link => open_calm("/#{code.trim()}")
    :bare_link => open_calm("/#{code.trim().cut_last('.').1 else panic("it has no seal")}")
    :browser => {
      tab = open_calm()
      tab.store(:unsent, "card", saved)
      tab.reload()
      expect tab.texts(css(".sheet-row small")) == ["1 zipper", "1 zipper", "1 zipper", "0 zippers"]
      tab.click("Preview")
      tab
    }
  }
}

test "an earlier card opens with the same sheets, and its words are found as they were" {
  set_time_limit(2m)
  tab = open_from(each(Source.all))
  var hints = List<Text>()
  for sheet in 1..=3 {
    tap_slider(tab, sheet)
    hints += tab.texts(css(".hint"))
  }

  expect hints == [
    "Keep going. 2 more sheets to open.",
    "Keep going. 1 more sheet to open.",
    "You found it! YOU ARE LOVED",
  ]
  sheets = [1, 2, 3, 4]
  expect sheets.map(sheet => marks_on(tab, sheet)) == [9, 4, 4, 3]
  expect sheets.map(sheet => tab.count(css(".sheet-{sheet} .tooth"))) == [118, 89, 70, 0]
  expect sheets.flat_map(sheet => words_on(tab, sheet))
    == ["SOMETHING", "FOR YOU", "KEEP GOING", "ONE MORE", "YOU ARE", "LOVED"]
}

test "an earlier link has just the sheets, zippers and drawings that were saved, and no message" {
  card = link.card_in(code.trim()) else panic("it was refused")
  expect json.encode(card) == saved.trim()
}

test "a card that was sent while its punctuation was typed has the same text, now embroidered" {
  tab = open_calm("/#{punctuated.trim()}")
  tap_slider(tab, 1)
  expect words_on(tab, 1) == [`‘Nan’ "1/2" – 50%…`] and message_lines(tab, 2).join(" ") == dear_nan
  expect tab.texts(css(".transcript")) == [dear_nan] and tab.count(css(".typed")) == 0
}
