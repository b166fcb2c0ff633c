import test_tabs { css, wait }
import ../rules/geometry { encloses, point }
import ../support/gestures { draw, open_blank_card, open_calm, tap_slider }
import ../support/reading {
  attribute_of, captions, message_lines, percent_open, points_in, words_on, zippers_in,
}
import ../support/texts { loved }

with test_tabs

test "choosing a sheet lifts off those above it, which uncovers its slider" {
  tab = open_calm()
  expect captions(tab) == ["1 zipper", "1 zipper", "1 zipper", "0 zippers"]
  tab.click("Sheet 3")
  expect captions(tab) == ["Lifted off", "Lifted off", "1 zipper", "0 zippers"]
  expect tab.count(css(".sheet-1")) == 0 and words_on(tab, 3) == ["ONE MORE"]
  tap_slider(tab, 3)
  expect percent_open(tab, 3) == 100 and message_lines(tab, 4).join(" ") == loved
}

test "a cloth is given to the chosen sheet alone" {
  tab = open_calm()
  tab.click("Sheet 2")
  tab.click("Tartan")
  expect attribute_of(tab, ".sheet-2 .ground", "fill") == "#8c2433"
  tab.click("Sheet 1")
  expect attribute_of(tab, ".sheet-1 .ground", "fill") == "#38587f"
}

test "a card has from one to six sheets" {
  tab = open_calm()
  for _ in 0..2 { tab.click("Add a sheet") }
  expect captions(tab).size == 6
    and tab.is_disabled("Add a sheet")
    and tab.is_visible("Cloth of sheet 6")
  for _ in 0..5 { tab.click("Remove this sheet") }
  expect captions(tab) == ["1 zipper"] and tab.is_disabled("Remove this sheet")
  expect words_on(tab, 1) == ["SOMETHING", "FOR YOU"]
}

test "undoing the sheet that's being worked on goes to the one above it" {
  tab = open_calm()
  tab.click("Add a sheet")
  tab.click("Undo")
  expect message_lines(tab, 4).join(" ") == loved and captions(tab).size == 4
}

test "a sheet that's moved down the stack is still the one being worked on" {
  tab = open_calm()
  tab.focus(css(".sheet-list li:first-child > button:not(.sheet-row)"))
  for key in ["space", "down", "space"] { tab.press(key) }
  wait(1s)
  expect words_on(tab, 2) == ["SOMETHING", "FOR YOU"]
  tab.click("Sheet 1")
  expect words_on(tab, 1) == ["KEEP GOING"]
}

test "a zipper in the bottom sheet of a blank card gets a sheet under it" {
  tab = open_blank_card()
  draw(tab, [(100.0, 340.0), (860.0, 340.0)])
  tab.click("Sheet 2")
  draw(tab, [(200.0, 360.0), (760.0, 360.0)])
  expect zippers_in(tab, 2) == 1 and tab.is_visible("There's a new sheet under that zipper.")
  expect captions(tab) == ["Lifted off", "1 zipper", "0 zippers"]
}

test "Undo brings back a card that was replaced" {
  tab = open_blank_card()
  expect captions(tab) == ["0 zippers", "No way in"]
  tab.click("Undo")
  expect words_on(tab, 1) == ["SOMETHING", "FOR YOU"]
}

test "the maker is warned of a slider that a friend could never pull" {
  tab = open_blank_card()
  draw(tab, [(200.0, 340.0), (760.0, 340.0)])
  tab.click("Sheet 2")
  draw(tab, [(80.0, 360.0), (880.0, 360.0)])
  expect tab.is_visible("The sheets above hide that slider, so your friend can't pull it.")
  expect captions(tab) == ["Lifted off", "1 slider hidden", "No way in"]
}

test "the bright part of a lower sheet is just what the open zipper above it shows" {
  tab = open_calm()
  tap_slider(tab, 1)
  expect tab.count(css(".veil")) == 0
  cut = attribute_of(tab, ".sheet-1 .cut", "d")
  tap_slider(tab, 1)
  tab.click("Sheet 2")
  expect attribute_of(tab, "#hidden path", "d") == cut and tab.count(css(".veil")) == 1
  opening = points_in(cut.cut('Z').1 else "")
  expect encloses(opening, point(480.0, 450.0)) and not encloses(opening, point(480.0, 100.0))
}
