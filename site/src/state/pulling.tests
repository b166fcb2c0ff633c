import test_tabs { css, open_tab, wait }
import ../rules/geometry { encloses, point }
import ../support/gestures { move_to, open_calm, press_at, pull_to, surface, tap_slider }
import ../support/reading {
  attribute_of, opening_of, percent_open, points_in, sheets_drawn, slider_of, teeth_of,
}
import ../support/texts { blocked }

with test_tabs

test "the slider follows the hand, and only the teeth behind it part" {
  tab = open_calm()
  shut = teeth_of(tab, 1)
  pull_to(tab, 1, shut[60])
  teeth = teeth_of(tab, 1)
  expect slider_of(tab, 1) == shut[60]
  expect teeth[60..] == shut[60..]

  // Going right, the left teeth are the upper ones.
  for i in 4..56 {
    expect if i % 2 == 0 { teeth[i].y < shut[i].y } else { teeth[i].y > shut[i].y }
  }
}

test "shutting a zipper puts every tooth back, and hides the sheet below" {
  tab = open_calm()
  shut = teeth_of(tab, 1)
  pull_to(tab, 1, point(950.0, 300.0))
  expect (percent_open(tab, 1), sheets_drawn(tab)) == (100, 2)
  pull_to(tab, 1, point(10.0, 380.0))
  expect teeth_of(tab, 1) == shut and sheets_drawn(tab) == 1
}

test "a tap opens a zipper, and another shuts it" {
  tab = open_calm()
  tap_slider(tab, 1)
  expect percent_open(tab, 1) == 100
  tap_slider(tab, 1)
  expect percent_open(tab, 1) == 0
}

test "a covered slider can't be dragged, or worked by the keyboard" {
  tab = open_calm()
  pull_to(tab, 1, point(400.0, 320.0))
  pull_to(tab, 2, point(300.0, 350.0))
  expect percent_open(tab, 2) == 0
  expect tab.attribute(css(".sheet-2 .runner"), "tabindex") == "-1"
  expect tab.attribute(css(".sheet-2 .runner"), "aria-disabled") == "true"
  tab.press_in(css(".sheet-2 .runner"), "end")
  wait(1s)
  expect percent_open(tab, 2) == 0 and tab.is_visible(blocked)
}

test "the keyboard reaches the bottom sheet" {
  tab = open_calm()
  tab.focus(css(".sheet-1 .runner"))
  tab.press("right")
  tab.press("right")
  tab.press("left")
  wait(1s)
  expect slider_of(tab, 1) == teeth_of(tab, 1)[6]
  for _ in 0..3 {
    tab.press("enter")
    wait(3s)
    tab.press("tab")
  }

  expect sheets_drawn(tab) == 4 and percent_open(tab, 3) == 100
}

test "an interrupted touch leaves the slider where it was, and a second finger does nothing" {
  tab = open_calm()
  teeth = teeth_of(tab, 1)
  tab.finger_down(surface(), teeth[0].x, teeth[0].y)
  tab.finger_move(surface(), teeth[30].x, teeth[30].y)
  tab.finger_down(surface(), teeth[31].x, teeth[31].y, finger: 2)
  tab.finger_move(surface(), teeth[80].x, teeth[80].y, finger: 2)
  tab.cancel_touch()
  wait(2s)
  move_to(tab, teeth[90])
  expect slider_of(tab, 1) == teeth[30]
}

test "opening a zipper distorts the print beside it, and shutting it restores the print" {
  tab = open_calm()
  flat = attribute_of(tab, ".sheet-1 .print path:first-child", "d")
  tap_slider(tab, 1)
  before = points_in(flat)
  after = points_in(attribute_of(tab, ".sheet-1 .print path:first-child", "d"))
  for i, at in before {
    if at.x == 0.0 or at.y == 720.0 { expect after[i] == at }
    if 400.0 < at.x < 560.0 and 370.0 < at.y < 420.0 { expect after[i].y > at.y + 100.0 }
    if 400.0 < at.x < 560.0 and 240.0 < at.y < 290.0 { expect after[i].y < at.y - 70.0 }
  }

  tap_slider(tab, 1)
  expect attribute_of(tab, ".sheet-1 .print path:first-child", "d") == flat
}

test "a tapped slider takes a moment to run, and can be caught on the way" {
  set_time_limit(2m)
  tab = open_tab("/")
  tab.press_in(css(".sheet-1 .runner"), "enter")
  wait(300ms)
  expect 15 < percent_open(tab, 1) < 45
  pull_to(tab, 1, point(150.0, 340.0))
  expect 5 < percent_open(tab, 1) < 15
}

test "a lower slider stops at the edge of the opening that's drawn above it" {
  tab = open_calm()
  tap_slider(tab, 1)
  pull_to(tab, 2, point(10.0, 360.0))
  pull_to(tab, 1, point(500.0, 335.0))
  opening = opening_of(tab, 1)
  expect not tab.is_visible(blocked)

  // The lower zipper runs leftward, so pulling to the right shuts it.
  pull_to(tab, 2, point(900.0, 360.0))
  expect 40 < percent_open(tab, 2) < 60 and tab.is_visible(blocked)
  stopped_at = slider_of(tab, 2)
  expect encloses(opening, stopped_at) and not encloses(opening, stopped_at + point(7.5, 0.0))
}

test "a slider that's held by its tab moves as far as the hand does" {
  tab = open_calm()
  teeth = teeth_of(tab, 1)
  to_tab = point(30.0, 30.0)
  press_at(tab, teeth[0] + to_tab)
  move_to(tab, teeth[40] + to_tab)
  expect slider_of(tab, 1) == teeth[40]
}
