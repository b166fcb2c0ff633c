import test_tabs { css, wait }
import ../gestures { draw, move_to, open_calm, press_at, surface, tap_slider }
import ../reading { attribute_of, percent_open, place_of, sheets_drawn, zippers_in }
import ../rules/geometry { point }

with test_tabs

const along_the_foot = [(200.0, 640.0), (480.0, 640.0), (760.0, 640.0)]

test "a stroke becomes a zipper that works, on the chosen tape" {
  tab = open_calm()
  tab.click("Leaf")
  draw(tab, along_the_foot)
  expect zippers_in(tab, 1) == 2

  // 560 units make 80 steps of 7.
  expect tab.count(css(".sheet-1 .teeth ~ .teeth .tooth")) == 81
  expect attribute_of(tab, ".sheet-1 .tapes ~ .tapes .tape", "stroke") == "#6fb354"
  draw(tab, [(200.0, 640.0), (480.0, 600.0)])
  expect place_of(tab, ".sheet-1 .runner ~ .runner .runner-body") == point(480.0, 640.0)
  expect sheets_drawn(tab) == 2
}

test "the zipper shows while it's drawn, and Escape gives it up" {
  tab = open_calm()
  press_at(tab, point(200.0, 640.0))
  move_to(tab, point(480.0, 640.0))
  expect tab.count(css(".draft .tooth")) == 41
  tab.press("escape")
  tab.pointer_up()
  expect tab.count(css(".draft")) == 0 and zippers_in(tab, 1) == 1
}

test "a stroke that starts inside an opening is sewn into the sheet below" {
  tab = open_calm()
  tap_slider(tab, 1)
  draw(tab, [(380.0, 470.0), (640.0, 470.0)])
  expect (zippers_in(tab, 1), zippers_in(tab, 2), percent_open(tab, 1)) == (1, 2, 100)
}

test "a tap sews nothing and shuts nothing, but a stroke lays its sheet flat" {
  tab = open_calm()
  tap_slider(tab, 1)
  draw(tab, [(200.0, 660.0)])
  expect tab.is_visible("Drag across the cloth to sew a zipper.")
  expect (zippers_in(tab, 1), percent_open(tab, 1)) == (1, 100)
  press_at(tab, point(200.0, 660.0))
  move_to(tab, point(400.0, 660.0))
  expect percent_open(tab, 1) == 0
}

test "a stroke across a zipper stops short, and one along it is refused" {
  tab = open_calm()
  draw(tab, [(400.0, 320.0), (600.0, 345.0)])
  expect tab.is_visible("There's no room for a zipper there. Try some clear cloth.")
  expect zippers_in(tab, 1) == 1 and tab.is_disabled("Undo")
  draw(tab, [(480.0, 650.0), (480.0, 200.0)])
  expect tab.is_visible("Zippers can't cross or leave the cloth, so that one stops short.")
  expect 380.0 < place_of(tab, ".sheet-1 .teeth ~ .teeth .tooth:last-child").y < 400.0
}

test "a stroke that's interrupted sews nothing" {
  tab = open_calm()
  tab.finger_down(surface(), 200.0, 640.0)
  tab.finger_move(surface(), 600.0, 640.0)
  tab.cancel_touch()
  expect tab.count(css(".draft")) == 0 and zippers_in(tab, 1) == 1
}

test "Undo takes a zipper away even while it's being pulled, and Redo brings it back" {
  tab = open_calm()
  draw(tab, along_the_foot)
  press_at(tab, point(200.0, 640.0))
  move_to(tab, point(400.0, 640.0))
  tab.press("ctrl+z")
  move_to(tab, point(600.0, 640.0))
  tab.pointer_up()
  wait(1s)
  expect zippers_in(tab, 1) == 1 and tab.is_disabled("Undo")
  tab.click("Redo")
  expect zippers_in(tab, 1) == 2 and tab.is_disabled("Redo")
}
