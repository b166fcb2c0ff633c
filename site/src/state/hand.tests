// Telling a tap from a drag or a stroke.
import math { tau }
import test_tabs { BrowserTab, css, wait }
import ../rules/geometry { Point, point, toward }
import ../support/gestures { draw, open_phone, open_plain_card, pull_to, sample_link, touch }
import ../support/reading { percent_open, percents_open, slider_of, stitches_in, zippers_in }

with test_tabs

// A test would wait seconds for the speaker, which can't wake until a finger has lifted.
fn open_silent(width: Int, height: Int, address: Str) -> BrowserTab {
  tab = open_phone(width, height, address)
  tab.click("Turn sound off")
  tab
}

test "on a phone, a tap that slips runs a slider open and shut, and a drag leaves it part open" {
  (width, height) = each((360, 740), (740, 360))
  tab = open_silent(width, height, sample_link())
  touch(tab, slider_of(tab, 1), [point(0.0, 4.0)])
  expect percent_open(tab, 1) == 100
  touch(tab, slider_of(tab, 1), [point(-8.0, 0.0)])
  expect percent_open(tab, 1) == 0
  touch(tab, slider_of(tab, 1), [point(28.0, -10.0)])
  expect 8 <= percent_open(tab, 1) <= 12
}

test "on a phone, a tap that slips sews nothing, and a stroke sews a zipper" {
  tab = open_phone(360, 740)
  for step in ["New", "Blank card", "Zipper"] { tab.click(step) }
  for (pixels, zippers) in [(5.0, 0), (8.0, 0), (30.0, 1)] {
    touch(tab, point(480.0, 360.0), [point(pixels, 0.0)])
    expect zippers_in(tab, 1) == zippers
  }
}

// Points all round a press, this many pixels from it. The first is in one of eight directions.
fn round_at(pixels: F64, first: Int) -> List<Point> {
  List.filled_by(3, i => toward(F64(first + 3 * i) * tau / 8.0) * pixels)
}

const screens = [(320, 320), (360, 740), (1600, 1100)]

test "at any size, a tap runs a slider however it wanders within 8 pixels, unless it's covered" {
  set_time_limit(3m)
  (width, height) = each(screens)
  tab = open_silent(width, height, sample_link())
  for way in 0..4 {
    touch(tab, slider_of(tab, 1), round_at(8.0, way))
    expect percent_open(tab, 1) == if way % 2 == 0 { 100 } else { 0 }
  }

  pull_to(tab, 1, point(400.0, 320.0))
  before = percents_open(tab)
  touch(tab, slider_of(tab, 2), round_at(8.0, 4))
  expect percents_open(tab) == before and before.size == 2
}

// The card that a touch leaves, which is then undone.
fn card_after(tab: BrowserTab, at: Point, moves: [Point]) -> Text? {
  touch(tab, at, moves)
  if tab.is_disabled("Undo") { return none }
  card = tab.stored(:unsent, "card")
  tab.click("Undo")
  card
}

test "at any size and with any tool, a tap that wanders within 8 pixels does what a still one does" {
  set_time_limit(3m)
  (width, height) = each(screens)
  tab = open_silent(width, height, "/")
  for way, tool in ["Zipper", "Yarn", "Patch", "Words", "Unpick"] {
    tab.click(tool)
    if tool == "Words" { tab.paste("Your words", "Hi") }

    // This is on a line of yarn.
    at = point(480.0, 590.0)
    still = card_after(tab, at, [])
    expect (still is none) == (tool == "Zipper")
    expect card_after(tab, at, round_at(8.0, way)) == still
  }
}

test "on a phone, a press that goes 20 pixels any way is no tap, even if it comes back" {
  set_time_limit(3m)
  tab = open_silent(360, 740, "/")
  for way in 0..8 by 2 {
    moves = [round_at(20.0, way)[0], point(0.0, 0.0)]
    touch(tab, slider_of(tab, 1), moves)
    expect percent_open(tab, 1) == 0
    expect card_after(tab, point(480.0, 560.0), moves) is not none
  }
}

test "a stroke keeps the part that was drawn while it could still have been a tap" {
  tab = open_silent(360, 740, "/")
  for step in ["New", "Blank card", "Yarn"] { tab.click(step) }
  touch(tab, point(480.0, 360.0), [point(0.0, -7.0), point(40.0, -7.0)])
  yarn = stitches_in(tab, ".sheet-1 .mark")
  expect yarn[0] == point(480.0, 360.0) and yarn.all(at => at.x < 495.0 or at.y < 343.0)
}

// The card is drawn so large here that all of these moves are over 8 pixels.
test "on a large card, a tap can go 8 units on a slider and 11 with Zipper, but not 10 or 13" {
  tab = open_plain_card()
  tab.resize(1920, 1200)
  (on_slider, with_zipper, percent, teeth) = each((108.0, 411.0, 100, 0), (110.0, 413.0, 1, 14))
  draw(tab, [(100.0, 360.0), (on_slider, 360.0)])
  wait(1s)
  expect percent_open(tab, 1) == percent
  draw(tab, [(400.0, 600.0), (with_zipper, 600.0)])
  expect tab.count(css(".sheet-1 .teeth ~ .teeth .tooth")) == teeth
  expect tab.is_visible("Drag across the cloth to sew a zipper.") == (teeth == 0)
}
