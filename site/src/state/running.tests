// "Open it for me", on the friend's screen.
import test_tabs { BrowserTab, css, open_blank_tab, open_tab, wait }
import ../art/sample { sample_card }
import ../rules/geometry { point }
import ../rules/link
import ../support/gestures {
  draw, open_blank_card, move_to, open_calm, open_phone, press_at, pull_to, sample_link, write,
}
import ../support/layout { card_and_buttons, expect_fit }
import ../support/reading { hint, percents_open, slider_of, teeth_of }
import ../support/texts { loved }

with test_tabs

const button = "Open it for me"
const first_slider = "Zipper 1 in sheet 1"

// Starts a run and watches it to its end, while no slider may go back and no two may move at once.
// Returns each slider that ran, counted from 0, with the hint that showed just before it did.
fn watch_run(tab: BrowserTab) -> List<(Int, Text)> {
  var turns = List<(Int, Text)>(), before = percents_open(tab), hint_before = hint(tab)
  tab.click(button)
  for _ in 0..80 {
    after = percents_open(tab)
    moved = List.filled_by(after.size, i => i).filter(i => after[i] != (before.get(i) else 0))
    expect moved.size <= 1 and after.size >= before.size
    for slider in moved {
      expect after[slider] > (before.get(slider) else 0)
      if turns.last()?.0 != slider { turns.push((slider, hint_before)) }
    }

    if not tab.is_visible("Stop") { return turns }
    (before, hint_before) = (after, hint(tab))
    wait(60ms)
  }

  panic("the run didn't end")
}

fn sliders_run(tab: BrowserTab) -> List<Int> { watch_run(tab).map(turn => turn.0) }

fn expect_sample_is_open(tab: BrowserTab) {
  wait(500ms)
  expect percents_open(tab) == [100, 100, 100] and hint(tab) == "You found it! {loved}"
  expect tab.is_disabled(button) and tab.count(css(".confetti")) == 1
}

test "the sample opens a sheet at a time, with its hints on the way" {
  set_time_limit(3m)
  tab = open_tab(sample_link())
  expect watch_run(tab) == [
    (0, "There's something inside. Pull the zipper!"),
    (1, "Keep going. 2 more sheets to open."),
    (2, "Keep going. 1 more sheet to open."),
  ]
  expect_sample_is_open(tab)
  tab.click("Zip it up")
  expect tab.is_enabled(button)
}

// The sample's sliders take 1, 0.7 and 0.6 seconds.
test "a run has the speed of a tap, and waits a second between sheets" {
  set_time_limit(3m)
  tab = open_tab(sample_link())
  tab.press_in(first_slider, "enter")
  wait(500ms)
  tapped = percents_open(tab)[0]
  tab.click("Zip it up")
  tab.click(button)
  wait(500ms)
  expect 45 < tapped < 60 and (percents_open(tab)[0] - tapped).abs() <= 2
  wait(1350ms)
  expect percents_open(tab) == [100, 0]
  wait(200ms)
  expect 0 < percents_open(tab)[1] < 40
  wait(1450ms)
  expect percents_open(tab) == [100, 100, 0]
  wait(250ms)
  expect 0 < percents_open(tab)[2] < 50 and tab.is_visible("Stop")
  wait(550ms)
  expect tab.is_disabled(button)
}

test "a sheet's zippers run in the order they were sewn, and go on after the message is found" {
  set_time_limit(3m)
  tab = open_blank_card()
  for y in [520.0, 180.0] { draw(tab, [(150.0, y), (810.0, y)]) }
  write(tab, "Hi")
  tab.set_reduced_motion(each(true, false))
  tab.click("Preview")
  expect watch_run(tab)
    == [(0, "There's something inside. Pull the zipper!"), (1, "You found it! Hi")]
  expect percents_open(tab) == [100, 100]
}

test "a slider that was dragged halfway goes on from there" {
  set_time_limit(3m)
  tab = open_tab(sample_link())
  pull_to(tab, 1, teeth_of(tab, 1)[58])
  expect percents_open(tab) == [50, 0] and sliders_run(tab) == [0, 1, 2]
  expect_sample_is_open(tab)
}

test "Stop leaves the sliders where they are, and a new run carries on from there" {
  set_time_limit(3m)
  tab = open_tab(sample_link())
  tab.click(button)
  (delay, is_waiting) = each((1500ms, true), (500ms, false))
  wait(delay)
  tab.click("Stop")
  stopped = percents_open(tab)
  expect if is_waiting { stopped == [100, 0] } else { 45 < stopped[0] < 65 }
  wait(5s)
  expect percents_open(tab) == stopped
  expect sliders_run(tab) == [0, 1, 2][if is_waiting { 1 } else { 0 }..]
  expect_sample_is_open(tab)
}

test "with reduced motion the zippers jump a second apart, and the button keeps the focus" {
  tab = open_calm(sample_link())
  for _ in 0..2 { tab.press("tab") }
  expect tab.is_focused(button)
  tab.press("enter")
  expect tab.is_focused("Stop") and percents_open(tab) == [100, 0]
  wait(850ms)
  expect percents_open(tab) == [100, 0]
  wait(200ms)
  expect percents_open(tab) == [100, 100, 0]
  wait(750ms)
  expect percents_open(tab) == [100, 100, 0] and tab.is_focused("Stop")
  wait(250ms)
  expect percents_open(tab) == [100, 100, 100]
  expect_sample_is_open(tab)
}

test "the button is disabled on a card with no zippers" {
  tab = open_blank_card()
  expect not tab.is_visible(button)
  tab.click("Preview")
  expect tab.is_disabled(button)
}

test "a run ends quietly at a slider that's hidden, which leaves nothing to open" {
  tab = open_blank_card()
  draw(tab, [(200.0, 340.0), (760.0, 340.0)])
  tab.click("Sheet 2")
  draw(tab, [(190.0, 370.0), (630.0, 370.0)])
  tab.click("Preview")
  expect sliders_run(tab) == [0]
  wait(500ms)
  expect percents_open(tab) == [100, 0] and hint(tab) == "That's as far as this card opens."
  expect tab.is_disabled(button) and not tab.screen().contains("in the way")
}

// Opens the sample, and lets a run go on for this long.
fn open_running(time: Duration) -> BrowserTab {
  tab = open_tab(sample_link())
  tab.click(button)
  wait(time)
  tab
}

// Expects the run to be over, and returns where the sliders are five seconds later.
fn at_last(tab: BrowserTab) -> List<Int> {
  expect tab.is_visible(button)
  wait(5s)
  percents_open(tab)
}

test "Zip it up ends a run, and every zipper stays shut" {
  set_time_limit(3m)
  tab = open_running(2300ms)
  expect 0 < percents_open(tab)[1] < 100
  tab.click("Zip it up")
  expect at_last(tab) == [0] and tab.is_disabled("Zip it up")
  expect hint(tab) == "There's something inside. Pull the zipper!"
}

test "Home or an arrow on a running slider ends the run, and goes from where the slider is" {
  set_time_limit(3m)
  tab = open_running(500ms)
  tab.focus(first_slider)
  caught_at = percents_open(tab)[0]
  (key, percent) = each(("home", 0), ("left", caught_at - 5), ("right", caught_at + 5))
  tab.press(key)
  expect 45 < caught_at < 70 and (at_last(tab)[0] - percent).abs() <= min(percent, 1)
}

test "a key that works another slider ends the run, and any other key doesn't" {
  set_time_limit(3m)
  tab = open_running(2100ms)
  tab.press_in(first_slider, "tab")
  expect tab.is_visible("Stop")
  tab.press_in(first_slider, "end")
  stopped = percents_open(tab)
  expect 0 < stopped[1] < 100 and at_last(tab) == stopped
}

test "a hand that catches the running slider ends the run, and can drag it back or tap it on" {
  set_time_limit(3m)
  tab = open_running(500ms)
  press_at(tab, slider_of(tab, 1))
  caught = percents_open(tab)
  expect 45 < caught[0] < 70 and at_last(tab) == caught
  is_dragged = each(true, false)
  if is_dragged { move_to(tab, point(10.0, 380.0)) }
  tab.pointer_up()
  expect at_last(tab)[..] == if is_dragged { [0][..] } else { [100, 0][..] }
}

test "a slider that was already held when the run began still obeys the hand" {
  tab = open_calm(sample_link())
  teeth = teeth_of(tab, 1)
  press_at(tab, teeth[0])
  tab.press_in(button, "enter")
  expect percents_open(tab) == [100, 0]
  move_to(tab, teeth[58])
  expect at_last(tab) == [50, 0]
}

test "a run takes over from a slider that's on its way to shutting" {
  set_time_limit(3m)
  tab = open_running(1500ms)
  tab.press_in(first_slider, "home")
  wait(200ms)
  expect percents_open(tab)[0] < 90 and sliders_run(tab) == [0, 1, 2]
}

test "no slider moves on the maker's screen, or on the next card, after a run is left" {
  set_time_limit(3m)
  tab = open_tab("/")
  tab.click("Preview")
  tab.click(button)
  wait(300ms)
  var other = sample_card()
  other.write("Another", :ink)
  match each("link", "back", "another card") {
    "link" => tab.click("Back to my card")
    "back" => tab.back()
    else => tab.visit("/#{link.code_of(other)}")
  }

  wait(5s)
  expect percents_open(tab) == [0] and not tab.is_visible("Stop")
}

test "the sample still starts to open for someone who leaves it after stopping a run" {
  set_time_limit(3m)
  tab = open_running(100ms)
  for target in ["Stop", "Make your own"] { tab.click(target) }
  wait(1500ms)
  expect 50 < percents_open(tab)[0] < 80
}

test "every button is in view on a phone, and nothing shifts during a run or after it" {
  set_time_limit(3m)
  (width, height) = each((360, 740), (740, 360))
  tab = open_phone(width, height, sample_link())
  expect_fit(tab, width, height)
  boxes = tab.bounding_boxes(card_and_buttons())
  tab.tap(button)
  expect tab.is_visible("Stop") and tab.bounding_boxes(card_and_buttons()) == boxes
  wait(2100ms)
  expect_sample_is_open(tab)
  expect tab.bounding_boxes(card_and_buttons()) == boxes
    and not tab.overflows_horizontally(css("html"))
}
