// Cards as earlier builds wrote them. The sample is from before there was a Message tool.
import json
import test_tabs { BrowserTab, css }
import ./rules/geometry { distance, encloses }
import ./rules/link
import ./support/gestures { open_calm, tap_slider }
import ./support/reading {
  captions, marks_on, message_lines, opening_of, slider_of, stitches_in, teeth_of, words_on,
}
import ./support/texts { dear_nan }

with test_tabs

const code: Str = embed "earlier/sample.link"
const saved: Str = embed "earlier/sample.json"
const punctuated: Str = embed "earlier/punctuated.link"
const love_you: Str = embed "earlier/love_you.link"
const meet_me: Str = embed "earlier/meet_me.link"
const much_love: Str = embed "earlier/much_love.link"

type Source = sealed_link | bare_link | browser

fn open_from(source: Source) -> BrowserTab {
  match source {
    :sealed_link => open_calm("/#{code.trim()}")
    :bare_link => open_calm("/#{code.trim().cut_last('.').1 else panic("it has no seal")}")
    :browser => {
      tab = open_calm()
      tab.store(:unsent, "card", saved)
      tab.reload()
      expect captions(tab) == ["1 zipper", "1 zipper", "1 zipper", "0 zippers"]
      tab.click("Preview")
      tab
    }
  }
}

test "an earlier card opens with the same sheets, and its words are found as they were" {
  set_time_limit(2m)
  tab = open_from(each(Source.all))
  var hints = List<Text>()
  for sheet in 1..=3 {
    tap_slider(tab, sheet)
    hints += tab.texts(css(".hint"))
  }

  expect hints == [
    "Keep going. 2 more sheets to open.",
    "Keep going. 1 more sheet to open.",
    "You found it! YOU ARE LOVED",
  ]
  sheets = [1, 2, 3, 4]
  expect sheets.map(sheet => marks_on(tab, sheet)) == [9, 4, 4, 3]
  expect sheets.map(sheet => tab.count(css(".sheet-{sheet} .tooth"))) == [118, 89, 70, 0]
  expect sheets.flat_map(sheet => words_on(tab, sheet))
    == ["SOMETHING", "FOR YOU", "KEEP GOING", "ONE MORE", "YOU ARE", "LOVED"]
}

test "an earlier link has just the sheets, zippers and drawings that were saved, and no message" {
  card = link.card_in(code.trim()) else panic("it was refused")
  expect json.encode(card) == saved.trim()
}

test "a card that was sent while its punctuation was typed has the same text, now embroidered" {
  tab = open_calm("/#{punctuated.trim()}")
  tap_slider(tab, 1)
  expect words_on(tab, 1) == [`‘Nan’ "1/2" – 50%…`] and message_lines(tab, 2).join(" ") == dear_nan
  expect tab.texts(css(".transcript")) == [dear_nan] and tab.count(css(".typed")) == 0
}

test "Words that were sent in ordinary type are embroidered, and every letter still shows" {
  (sent, phrase) = each(
    (love_you, "Love you… always"),
    (meet_me, "Meet me 14/2 at 8"),
    (much_love, "Much love, Zoë xx"),
  )
  tab = open_calm("/#{sent.trim()}")
  tap_slider(tab, 1)
  expect words_on(tab, 2) == [phrase] and tab.count(css(".typed")) == 0
  expect tab.texts(css(".hint")) == ["You found it! {phrase}"]
  stitches = stitches_in(tab, ".sheet-2 .mark")
  (opening, slider, across) =
    (opening_of(tab, 1), slider_of(tab, 1), stitches.map(at => at.x).sorted())
  expect stitches.all(at => encloses(opening, at) and distance(at, slider) > 28.0)
  expect (across[0] + across[across.size - 1]).is_near(960.0, 0.2)

  // A tooth's head reaches 4.3 past its middle, and the thread 3.2 past a stitch.
  expect teeth_of(tab, 1).all(tooth => stitches.all(at => distance(at, tooth) > 7.5))
}
