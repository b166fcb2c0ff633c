import codec
import test_tabs { css, wait }
import ../art/sample { sample_card }
import ../support/gestures {
  draw, embroider, open_blank_card, open_calm, open_plain_card, open_written, sample_link,
  tap_slider, write,
}
import ../support/reading {
  captions, hint, percent_open, sheets_drawn, teeth_of, words_on, zippers_in,
}
import ../support/texts { loved }

with test_tabs

test "a card is made, sent, and opened on another device" {
  maker = open_blank_card()
  draw(maker, [(120.0, 300.0), (480.0, 380.0), (840.0, 300.0)])
  teeth = teeth_of(maker, 1)
  tap_slider(maker, 1)
  maker.click("Words")
  maker.type("Your words", "Well done")
  draw(maker, [(480.0, 400.0)])
  maker.click("Send")
  maker.click("Copy link")
  expect maker.is_visible("Copied.") and maker.count(css(".alert")) == 0

  friend = open_calm("/#" + ((maker.copied() else "").cut('#').1 else ""), browser: "phone")
  expect teeth_of(friend, 1) == teeth and sheets_drawn(friend) == 1
  tap_slider(friend, 1)
  expect words_on(friend, 2) == ["Well done"] and hint(friend) == "You found it! Well done"
}

test "a friend is told how many sheets are left, and can zip the card up again" {
  tab = open_calm(sample_link())
  expect tab.is_visible("Make your own")
  var hints: List<Text> = [hint(tab)]
  for sheet in 1..=3 {
    tap_slider(tab, sheet)
    hints.push(hint(tab))
  }

  expect hints == [
    "There's something inside. Pull the zipper!",
    "Keep going. 2 more sheets to open.",
    "Keep going. 1 more sheet to open.",
    "You found it! {loved}",
  ]
  expect tab.count(css(".confetti")) == 1
  tab.click("Zip it up")
  wait(1s)
  expect hint(tab) == hints[0] and tab.is_disabled("Zip it up")
  expect tab.count(css(".confetti")) == 0
  tap_slider(tab, 1)
  expect percent_open(tab, 2) == 0
}

test "opening someone's card can't change it, and leaves one's own alone" {
  tab = open_blank_card()
  tab.visit(sample_link())
  draw(tab, [(200.0, 640.0), (760.0, 640.0)])
  tab.press("ctrl+z")
  expect zippers_in(tab, 1) == 1
  tab.click("Make your own")
  expect zippers_in(tab, 1) == 0 and words_on(tab, 1).is_empty()
}

test "a preview puts the lifted sheets back, and Undo still works afterward" {
  tab = open_calm()
  tab.click("Sheet 4")
  tab.click("Tartan")
  tab.click("Preview")
  expect words_on(tab, 1) == ["SOMETHING", "FOR YOU"] and tab.count(css(".veil")) == 0
  tab.click("Back to my card")
  expect tab.is_enabled("Undo")
}

test "a link that's opened while sheets are lifted off and a slider is running starts afresh" {
  tab = open_calm()
  tab.click("Sheet 3")
  tab.press_in("Zipper 1 in sheet 3", "end")
  tab.visit(sample_link())
  wait(1s)
  expect words_on(tab, 1) == ["SOMETHING", "FOR YOU"] and sheets_drawn(tab) == 1
  for sheet in 1..=2 { tap_slider(tab, sheet) }
  expect percent_open(tab, 3) == 0
}

test "the maker is warned before sending a card whose message can't be reached" {
  tab = open_blank_card()
  tab.click("Send")
  expect tab.texts(css(".alert"))
    == ["Your friend can't get past sheet 1 yet. It needs a zipper that they can pull."]
}

test "a link that's been cut short or changed says so" {
  whole = sample_link()
  (seal, some(body)) = whole.cut_last('.') else panic("it has no seal")
  written = codec.from_base64_exact(body, codec.base64_url_safe) else panic("it isn't base64")
  changed = "{seal}.{codec.base64_url(written.replace("SOMETHING", "SOMETHANG"))}"

  // Without its checksum, the second would open and say SOMETHANG.
  tab = open_calm(each(Text(whole[..300]), changed))
  expect tab.is_visible("This card didn't arrive whole")
  tab.click("Make a card of your own")
  expect tab.is_visible("Zip Open the Page")
}

test "a zipper that cuts off the message is pointed out, and a friend isn't told they've found it" {
  tab = open_calm()
  draw(tab, [(130.0, 450.0), (830.0, 450.0)])
  expect tab.is_visible(
    "That zipper narrows the opening beside it, which now hides the way to sheet 4."
  )
  tab.click("Preview")
  tab.press_in("Zipper 1 in sheet 1", "end")
  wait(1s)
  expect hint(tab) == "Keep going. 1 more sheet to open."
  tab.press_in("Zipper 2 in sheet 1", "end")
  wait(1s)
  expect hint(tab) == "That's as far as this card opens." and tab.count(css(".confetti")) == 0
}

test "finding one card's message doesn't give away the next card's" {
  tab = open_calm(sample_link())
  for sheet in 1..=3 { tap_slider(tab, sheet) }
  expect hint(tab) == "You found it! {loved}"
  var next = sample_card()
  next.write("Another", :ink)
  tab.visit("/#{link.code_of(next)}")
  expect hint(tab) == "There's something inside. Pull the zipper!"
  expect tab.count(css(".confetti")) == 0
}

test "a slider is out of a friend's reach just when its maker is told that it's hidden" {
  (start, is_hidden) = each((190.0, true), (330.0, false))
  tab = open_blank_card()
  draw(tab, [(200.0, 340.0), (760.0, 340.0)])
  tab.click("Sheet 2")
  draw(tab, [(start, 370.0), (630.0, 370.0)])
  expect tab.is_visible("1 slider hidden") == is_hidden
  tab.click("Send")
  expect tab.count(css(".alert.warning")) == if is_hidden { 1 } else { 0 }
  tab.click("Done")
  tab.click("Preview")
  for sheet in 1..=2 { tap_slider(tab, sheet) }
  expect (percent_open(tab, 2), hint(tab))
    == if is_hidden { (0, "That's as far as this card opens.") } else { (100, "You found it!") }
}

test "work in another tab doesn't disturb a card that's being opened" {
  friend = open_calm(sample_link())
  tap_slider(friend, 1)
  _ = open_blank_card()
  wait(1s)
  expect words_on(friend, 2) == ["KEEP GOING"]
  friend.click("Make your own")
  expect zippers_in(friend, 1) == 0
}

test "Words that stay under the cloth are pointed out, and a friend isn't told they've found them" {
  tab = open_blank_card()
  draw(tab, [(120.0, 200.0), (840.0, 200.0)])
  embroider(tab, 2, "Marry me", 480.0, 620.0)
  tab.click("Preview")
  tap_slider(tab, 1)
  expect hint(tab) == "That's as far as this card opens." and tab.count(css(".confetti")) == 0
  tab.click("Back to my card")
  expect tab.is_visible("Message hidden")
  tab.click("Send")
  expect tab.texts(css(".alert"))
    == ["Your friend can get to sheet 2, but the cloth above hides its message."]
}

test "opening a big zipper doesn't find Words that are under a small one" {
  tab = open_blank_card()
  draw(tab, [(120.0, 200.0), (840.0, 200.0)])
  draw(tab, [(360.0, 600.0), (600.0, 600.0)])
  embroider(tab, 2, "Yes", 480.0, 600.0)
  tab.click("Preview")
  tab.press_in("Zipper 1 in sheet 1", "end")
  wait(1s)
  expect hint(tab) == "Keep going. There's more to uncover."
  tab.press_in("Zipper 2 in sheet 1", "end")
  wait(1s)
  expect hint(tab) == "You found it! Yes"
}

test "Words that are wider than their opening are pointed out, and can still be found" {
  tab = open_blank_card()
  draw(tab, [(330.0, 340.0), (630.0, 340.0)])
  embroider(tab, 2, "Many happy returns", 480.0, 350.0)
  expect tab.is_visible("Partly hidden")
  tab.click("Send")
  expect tab.texts(css(".alert"))
    == ["Your friend can get to sheet 2, but the cloth above hides part of its message."]
  tab.click("Done")
  tab.click("Preview")
  tap_slider(tab, 1)
  expect hint(tab) == "You found it! Many happy returns"
}

test "on a card of one sheet, Words aren't a thing to find, and a message is" {
  tab = open_blank_card()
  tab.click("Remove this sheet")
  embroider(tab, 1, "Hi", 480.0, 360.0)
  tab.click("Preview")
  wait(1s)
  expect hint(tab) == "Made by hand, just for you." and tab.count(css(".confetti")) == 0
  expect tab.is_disabled("Open it for me")
  tab.click("Back to my card")
  write(tab, "Hello")
  tab.click("Preview")
  wait(1s)
  expect hint(tab) == "You found it! Hello" and tab.texts(css(".transcript")) == ["Hello"]
}

test "a patch stands in for the message of a card that has no Words either" {
  (y, caption, at_last) = each(
    (380.0, "0 zippers", "You found it!"),
    (660.0, "Message hidden", "That's as far as this card opens."),
  )
  tab = open_plain_card()
  for choice in ["Sheet 2", "Patch", "Heart", "Medium"] { tab.click(choice) }
  draw(tab, [(480.0, y)])
  expect captions(tab) == ["Lifted off", caption]
  tab.click("Preview")
  tap_slider(tab, 1)
  expect hint(tab) == at_last
}

test "a preview that's reloaded is like anyone else's link" {
  tab = open_written("Hi")
  tab.click("Preview")
  expect tab.texts(css("header a")) == ["Back to my card"]
  tab.reload()
  expect tab.texts(css("header a")) == ["Make your own"]
}
