import test_tabs { BrowserTab, css, wait }
import ../rules/geometry { point }
import ../support/gestures {
  draw, move_to, open_blank_card, open_calm, press_at, surface, tap_slider,
}
import ../support/reading {
  attribute_of, marks_on, percent_open, place_of, sheets_drawn, stitches_in, stitching_of, words_on,
  zippers_in,
}

with test_tabs

const along_the_foot = [(200.0, 640.0), (480.0, 640.0), (760.0, 640.0)]

test "a stroke becomes a zipper that works, on the chosen tape" {
  tab = open_calm()
  tab.click("Leaf")
  draw(tab, along_the_foot)
  expect zippers_in(tab, 1) == 2

  // 560 units make 80 steps of 7.
  expect tab.count(css(".sheet-1 .teeth ~ .teeth .tooth")) == 81
  expect attribute_of(tab, ".sheet-1 .tapes ~ .tapes .tape", "stroke") == "#6fb354"
  draw(tab, [(200.0, 640.0), (480.0, 600.0)])
  expect place_of(tab, ".sheet-1 .runner ~ .runner .runner-body") == point(480.0, 640.0)
  expect sheets_drawn(tab) == 2
}

test "the zipper shows while it's drawn, and Escape gives it up" {
  tab = open_calm()
  press_at(tab, point(200.0, 640.0))
  move_to(tab, point(480.0, 640.0))
  expect tab.count(css(".draft .tooth")) == 41
  tab.press("escape")
  tab.pointer_up()
  expect tab.count(css(".draft")) == 0 and zippers_in(tab, 1) == 1
}

test "a stroke that starts inside an opening is sewn into the sheet below" {
  tab = open_calm()
  tap_slider(tab, 1)
  draw(tab, [(380.0, 470.0), (640.0, 470.0)])
  expect (zippers_in(tab, 1), zippers_in(tab, 2), percent_open(tab, 1)) == (1, 2, 100)
}

test "a tap sews nothing and shuts nothing, but a stroke lays its sheet flat" {
  tab = open_calm()
  tap_slider(tab, 1)
  draw(tab, [(200.0, 660.0)])
  expect tab.is_visible("Drag across the cloth to sew a zipper.")
  expect (zippers_in(tab, 1), percent_open(tab, 1)) == (1, 100)
  press_at(tab, point(200.0, 660.0))
  move_to(tab, point(400.0, 660.0))
  expect percent_open(tab, 1) == 0
}

test "a stroke across a zipper stops short, and one along it is refused" {
  tab = open_calm()
  draw(tab, [(400.0, 320.0), (600.0, 345.0)])
  expect tab.is_visible("There's no room for a zipper there. Try some clear cloth.")
  expect zippers_in(tab, 1) == 1 and tab.is_disabled("Undo")
  draw(tab, [(480.0, 650.0), (480.0, 200.0)])
  expect tab.is_visible("Zippers can't cross or leave the cloth, so that one stops short.")
  expect 380.0 < place_of(tab, ".sheet-1 .teeth ~ .teeth .tooth:last-child").y < 400.0
}

test "a stroke that's interrupted sews nothing" {
  tab = open_calm()
  tab.finger_down(surface(), 200.0, 640.0)
  tab.finger_move(surface(), 600.0, 640.0)
  tab.cancel_touch()
  expect tab.count(css(".draft")) == 0 and zippers_in(tab, 1) == 1
}

test "Undo takes a zipper away even while it's being pulled, and Redo brings it back" {
  tab = open_calm()
  draw(tab, along_the_foot)
  press_at(tab, point(200.0, 640.0))
  move_to(tab, point(400.0, 640.0))
  tab.press("ctrl+z")
  move_to(tab, point(600.0, 640.0))
  tab.pointer_up()
  wait(1s)
  expect zippers_in(tab, 1) == 1 and tab.is_disabled("Undo")
  tab.click("Redo")
  expect zippers_in(tab, 1) == 2 and tab.is_disabled("Redo")
}

const newest_mark = ".sheet-1 .mark:nth-of-type(11)"

test "yarn lies where it was drawn, in the chosen color and size" {
  tab = open_calm()
  for choice in ["Yarn", "Sky", "Large"] { tab.click(choice) }
  draw(tab, along_the_foot)
  line = stitches_in(tab, newest_mark)
  expect (line[0], line[line.size - 1]) == (point(200.0, 640.0), point(760.0, 640.0))
  expect stitching_of(tab, newest_mark, "stroke") == "#74bdec"
  expect stitching_of(tab, newest_mark, "stroke-width") == "20"
}

test "a patch shows under the mouse, and goes where the press ends" {
  tab = open_calm()
  for choice in ["Patch", "Sparkle"] { tab.click(choice) }
  move_to(tab, point(300.0, 250.0))
  expect (tab.count(css(".draft .mark")), marks_on(tab, 1)) == (1, 9)
  draw(tab, [(300.0, 250.0), (500.0, 260.0)])

  // A sparkle's outline starts at its top, and a medium one is 96 high.
  expect stitches_in(tab, newest_mark)[0] == point(500.0, 212.0)
  tab.hover("Yarn")
  expect (tab.count(css(".draft .mark")), marks_on(tab, 1)) == (0, 10)
}

test "words need typing first, and those that can't be embroidered are still shown" {
  tab = open_calm()
  tab.click("Words")
  tab.type("Your words", "  ")
  draw(tab, [(480.0, 640.0)])
  expect tab.is_visible("Type your words first.") and marks_on(tab, 1) == 9
  tab.type("Your words", "Hi Mum")
  draw(tab, [(480.0, 640.0)])
  tab.type("Your words", "生日快乐")
  draw(tab, [(480.0, 60.0)])
  expect marks_on(tab, 1) == 11 and tab.texts(css(".sheet-1 text")) == ["生日快乐"]
}

test "a slider can be pulled whichever tool is in hand" {
  tab = open_calm()
  tab.click(each("Yarn", "Patch", "Words"))
  tap_slider(tab, 1)
  expect (percent_open(tab, 1), marks_on(tab, 1)) == (100, 9)
}

test "Unpick takes out just the thing that's pressed, and nothing from bare cloth" {
  tab = open_calm()
  tab.click("Unpick")
  draw(tab, [(480.0, 680.0)])
  expect tab.is_disabled("Undo")
  draw(tab, [(335.0, 170.0)])
  expect words_on(tab, 1) == ["FOR YOU"] and marks_on(tab, 1) == 8
  draw(tab, [(480.0, 330.0)])
  expect (zippers_in(tab, 1), marks_on(tab, 1)) == (0, 8)
  tab.click("Undo")
  expect (zippers_in(tab, 1), marks_on(tab, 1)) == (1, 8)
}

test "Unpick finds things where the open cloth has carried them, and through the opening" {
  tab = open_calm()
  tab.click("Unpick")
  tap_slider(tab, 1)

  // These words lie at 500 while the sheet is flat.
  draw(tab, [(430.0, 600.0)])
  expect words_on(tab, 1) == ["SOMETHING"]
  draw(tab, [(490.0, 475.0)])
  expect (marks_on(tab, 1), marks_on(tab, 2)) == (8, 3)
}

test "a zipper pulls apart yarn that was drawn across it" {
  tab = open_calm()
  tab.click("Yarn")
  draw(tab, [(480.0, 280.0), (480.0, 390.0)])
  tap_slider(tab, 1)
  heights = stitches_in(tab, newest_mark).map(at => at.y)
  expect heights[0] < 220.0 and heights[heights.size - 1] > 500.0
  expect not heights.any(y => 220.0 < y < 500.0)
}

test "yarn that's drawn off the card keeps its slant as far as the edge" {
  tab = open_calm()
  tab.click("Yarn")
  draw(tab, [(660.0, 250.0), (810.0, 175.0), (960.0, 100.0), (1110.0, 25.0)])
  for at in stitches_in(tab, newest_mark) {
    if at.x < 945.0 { expect at.y.is_near(580.0 - at.x / 2.0, 1.0) }
  }
}

// Whether the typed phrase on the top sheet is clear of the binding on both sides.
fn is_type_on_card(tab: BrowserTab) -> Bool {
  (card, text) = (tab.bounding_box(surface()), tab.bounding_box(css(".sheet-1 text")))
  margin = card.width * 30.0 / 960.0
  card.x + margin < text.x and text.x + text.width < card.x + card.width - margin
}

test "typed capitals aren't cut off at the sides of the card" {
  tab = open_calm()
  for choice in ["Words", "Large"] { tab.click(choice) }
  tab.type("Your words", "С ДНЁМ РОЖДЕНИЯ, МАМОЧКА")
  draw(tab, [(480.0, 640.0)])
  expect is_type_on_card(tab)
}

test "a typed phrase of any letters and length stays on the card, and is still big enough to read" {
  set_time_limit(2m)
  tab = open_calm()
  for choice in ["Words", "Large"] { tab.click(choice) }
  for letter in ["W", "m", "i", "Ж", "ш", "快", "🎂"] {
    for (count, x) in [(3, 940.0), (19, 20.0)] {
      tab.type("Your words", "ě" + letter.repeat(count))
      draw(tab, [(x, 640.0)])
      expect is_type_on_card(tab)
      expect (attribute_of(tab, ".sheet-1 text", "font-size").to_float() else 0.0) > 30.0
      tab.click("Undo")
    }
  }
}

test "words with an accent are embroidered, and bend with the cloth" {
  tab = open_calm()
  tab.click("Words")
  tab.type("Your words", "For Zoë")
  draw(tab, [(250.0, 400.0)])
  flat = stitches_in(tab, newest_mark)
  tap_slider(tab, 1)
  (bent, last) = (stitches_in(tab, newest_mark), flat.size - 1)
  expect (bent[last].y - flat[last].y) - (bent[0].y - flat[0].y) > 30.0
}

test "a sheet takes eight zippers, and the ninth is refused with a notice" {
  tab = open_blank_card()
  for row in 0..9 {
    y = 60.0 + 70.0 * F64(row)
    draw(tab, [(100.0, y), (860.0, y)])
    expect zippers_in(tab, 1) == min(row + 1, 8)
    expect tab.is_visible("A sheet holds 8 zippers at most.") == (row == 8)
  }
}
