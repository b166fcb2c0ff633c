// Telling a tap from a drag or a stroke.
import test_tabs { BrowserTab }
import ../gestures { open_phone, sample_link, touch }
import ../reading { percent_open, slider_of, zippers_in }
import ../rules/geometry { point }

with test_tabs

// A test would wait seconds for the speaker, which can't wake until a finger has lifted.
fn open_silent(width: Int, height: Int, address: Str) -> BrowserTab {
  tab = open_phone(width, height, address)
  tab.click("Turn sound off")
  tab
}

test "on a phone, a tap that slips runs a slider open and shut, and a drag leaves it part open" {
  (width, height) = each((360, 740), (740, 360))
  tab = open_silent(width, height, sample_link())
  touch(tab, slider_of(tab, 1), [point(0.0, 4.0)])
  expect percent_open(tab, 1) == 100
  touch(tab, slider_of(tab, 1), [point(-8.0, 0.0)])
  expect percent_open(tab, 1) == 0
  touch(tab, slider_of(tab, 1), [point(28.0, -10.0)])
  expect 8 <= percent_open(tab, 1) <= 12
}

test "on a phone, a tap that slips sews nothing, and a stroke sews a zipper" {
  tab = open_phone(360, 740)
  for step in ["New", "Blank card", "Zipper"] { tab.click(step) }
  for (pixels, zippers) in [(5.0, 0), (8.0, 0), (30.0, 1)] {
    touch(tab, point(480.0, 360.0), [point(pixels, 0.0)])
    expect zippers_in(tab, 1) == zippers
  }
}
