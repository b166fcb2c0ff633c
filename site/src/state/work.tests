import json
import test_tabs { wait }
import ../support/gestures { draw, open_blank_card, open_calm, open_plain_card, write }
import ../support/reading { teeth_of, words_on, zippers_in }

with test_tabs

test "the card is still there after a reload, tooth for tooth" {
  tab = open_blank_card()
  draw(tab, [(200.0, 200.0), (400.0, 500.0), (500.0, 300.0)])
  teeth = teeth_of(tab, 1)
  tab.reload()
  expect teeth_of(tab, 1) == teeth and words_on(tab, 1).is_empty()
}

test "what was undone stays undone after a reload" {
  tab = open_blank_card()
  tab.click("Undo")
  tab.reload()
  expect words_on(tab, 1) == ["SOMETHING", "FOR YOU"]
}

test "a change in another tab shows here, and can't be erased by Undo" {
  first = open_blank_card()
  second = open_calm()
  draw(second, [(200.0, 360.0), (760.0, 360.0)])
  wait(1s)
  expect zippers_in(first, 1) == 1 and first.is_disabled("Undo")
}

test "a saved card that can't be read gives way to the sample" {
  tab = open_blank_card()
  tab.store(:unsent, "card", `{"sheets":[]}`)
  tab.reload()
  expect words_on(tab, 1) == ["SOMETHING", "FOR YOU"]
}

// A page test can't kill its browser, so this asks where the card is kept.
test "the card is kept in the area of storage that outlasts a crash" {
  tab = open_blank_card()
  expect tab.stored(:unsent, "card") == json.encode(Card.blank())
}

test "a card that an earlier build saved is carried on with" {
  tab = open_calm()
  tab.store(:local, "card", json.encode(Card.blank()))
  tab.reload()
  draw(tab, [(200.0, 360.0), (760.0, 360.0)])
  tab.reload()
  expect zippers_in(tab, 1) == 1 and words_on(tab, 1).is_empty()
}

test "the keys undo and redo a zipper, and a message from inside its box" {
  tab = open_plain_card()
  for redo in ["ctrl+shift+z", "ctrl+y"] {
    tab.press("ctrl+z")
    expect zippers_in(tab, 1) == 0
    tab.press(redo)
    expect teeth_of(tab, 1).size == 110
  }

  write(tab, "Hi")
  tab.press("ctrl+z")
  expect tab.value("Your message") == ""
  tab.press("ctrl+shift+z")
  expect tab.value("Your message") == "Hi"
}
