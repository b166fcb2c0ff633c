// The rule about lower sliders, while the cloth above is moving. These go by what's drawn.
import test_tabs { BrowserTab, css, open_tab, wait }
import ./rules/card { Card, Sheet, Zip }
import ./rules/geometry { Point, encloses, point }
import ./rules/link
import ./support/gestures { drag, move_to, press_at }
import ./support/reading { attribute_of, opening_of, percent_open, slider_of }
import ./support/strokes { straight }
import ./support/texts { blocked }

with test_tabs

const outer = "Zipper 1 in sheet 1"
const inner = "Zipper 1 in sheet 2"
const frame = 40ms

// The outer zipper runs from 130 to 830, along 300. The inner one runs from 340 to `end`.
fn open_nested(y: F64, end: F64 = 620.0) -> BrowserTab {
  var card = Card { sheets: [Sheet(0, :linen), Sheet(1, :linen), Sheet(2, :linen)] }
  for sheet, track in [straight(130.0, 300.0, 830.0, 300.0), straight(340.0, y, end, y)] {
    card.sew(sheet, Zip { track, tape: :ink }) catch _ { panic("the sheet has no room") }
  }

  tab = open_tab("/#{link.code_of(card)}")
  tab.set_frame_rate(25)
  tab
}

// This takes one move, so the slider gets there before the lips have begun to follow.
fn yank_outer(tab: BrowserTab, x: F64) { drag(tab, [slider_of(tab, 1), point(x, 300.0)]) }

fn is_inner_free(tab: BrowserTab) -> Bool {
  attribute_of(tab, ".sheet-2 .runner", "aria-disabled") == "false"
}

// The teeth of a level zipper, from one to another.
fn teeth_between(from: Point, to: Point) -> List<Point> {
  count = ((to.x - from.x).abs() / 7.0).round().to_int_clamped()
  List.filled_by(count + 1, i => point(min(from.x, to.x) + 7.0 * F64(i), from.y))
}

test "a lower slider is covered until the lips have fallen past it" {
  tab = open_nested(420.0)
  yank_outer(tab, 830.0)
  expect percent_open(tab, 1) == 100 and not is_inner_free(tab)
  drag(tab, [slider_of(tab, 2), point(620.0, 420.0)])
  expect percent_open(tab, 2) == 0
  wait(2s)
  drag(tab, [slider_of(tab, 2), point(620.0, 420.0)])
  expect percent_open(tab, 2) == 100
}

test "under swinging lips, a lower slider goes just as far as they show at that moment" {
  set_time_limit(2m)
  tab = open_nested(400.0, end: 830.0)
  yank_outer(tab, 830.0)
  var stops = List<F64>()
  for _ in 0..12 {
    wait(frame)
    (opening, from) = (opening_of(tab, 1), slider_of(tab, 2))
    expect is_inner_free(tab) == encloses(opening, from)
    drag(tab, [from, point(830.0, 400.0)])
    to = slider_of(tab, 2)
    if encloses(opening, from) {
      expect teeth_between(from, to).all(at => encloses(opening, at))
      expect not encloses(opening, to + point(7.0, 0.0))
    } else {
      expect to == from
    }

    stops.push(to.x)
  }

  // It was covered at first, and then followed the lip out. That swings back, and covers it again.
  expect stops[0] == 340.0 and stops[11] > 680.0
  expect stops.count(x => 340.0 < x < stops[11]) >= 2 and not is_inner_free(tab)
}

test "a slider that's covered while it's held stays put, until it's uncovered again" {
  tab = open_nested(340.0)
  yank_outer(tab, 830.0)
  wait(1s)
  press_at(tab, point(340.0, 340.0))
  move_to(tab, point(480.0, 340.0))
  tab.press_in(outer, "home")

  // The outer slider is still on its way, and the lips have closed over this one.
  wait(600ms)
  expect percent_open(tab, 1) > 0 and not tab.is_visible(blocked)
  for x in [620.0, 340.0] {
    move_to(tab, point(x, 340.0))
    expect slider_of(tab, 2) == point(480.0, 340.0) and tab.is_visible(blocked)
  }

  tab.press_in(outer, "end")
  wait(1s)
  expect slider_of(tab, 2) == point(480.0, 340.0)
  move_to(tab, point(550.0, 340.0))
  expect slider_of(tab, 2) == point(550.0, 340.0)
}

test "a tap that ends after its slider has been covered does nothing" {
  tab = open_nested(340.0)
  yank_outer(tab, 830.0)
  wait(1s)
  press_at(tab, point(340.0, 340.0))
  tab.press_in(outer, "home")
  wait(800ms)
  tab.pointer_up()
  wait(200ms)
  expect tab.is_visible(blocked)
  tab.press_in(outer, "end")
  wait(1s)
  expect percent_open(tab, 2) == 0
}

test "a slider that's covered while it's running stops, and doesn't start again by itself" {
  tab = open_nested(340.0)
  yank_outer(tab, 830.0)
  wait(1s)
  tab.press_in(inner, "end")
  wait(2 * frame)
  press_at(tab, slider_of(tab, 1))
  caught_at = slider_of(tab, 2)
  expect 0 < percent_open(tab, 2) < 100

  // Shutting the outer zipper altogether takes the sheet below off the page.
  move_to(tab, point(each(130.0, 270.0), 300.0))
  tab.pointer_up()
  wait(1s)
  expect tab.is_visible(blocked)
  yank_outer(tab, 830.0)
  wait(1s)
  expect slider_of(tab, 2) == caught_at
}

test "a running slider stops short of the one above that's coming the other way" {
  tab = open_nested(320.0, end: 760.0)
  yank_outer(tab, 830.0)
  wait(1s)
  presses = [(outer, "home"), (inner, "end")]
  for (slider, key) in if each(true, false) { presses.list() } else { presses.reversed() } {
    tab.press_in(slider, key)
  }

  // They run at the same speed, so without the lips they'd meet here.
  middle = (slider_of(tab, 1).x + slider_of(tab, 2).x) / 2.0

  // The opening only shrinks, so a tooth that's outside it before a frame is covered all through.
  while percent_open(tab, 1) > 30 {
    (before, from) = (opening_of(tab, 1), slider_of(tab, 2))
    wait(frame)
    to = slider_of(tab, 2)
    if to != from {
      expect teeth_between(from, to).all(at => encloses(before, at))
    }
  }

  expect middle - 45.0 < slider_of(tab, 2).x < middle and tab.is_visible(blocked)
}
