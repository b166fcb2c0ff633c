// The friend's screen, in small windows. A page test's scroll bars take up no room, so
// test/windows.mjs has the rest.
import test_tabs { becomes_true, css }
import ./support/gestures { open_calm, sample_link }
import ./support/layout { expect_fit }

with test_tabs

test "in a small window the buttons are in view and off the card, which they open" {
  set_time_limit(2m)
  (width, height) = each((568, 320), (600, 360), (360, 480), (320, 320), (360, 740), (740, 360))
  tab = open_calm(sample_link())
  tab.resize(width, height)
  expect_fit(tab, width, height)
  for step in ["Turn sound off", "Open it for me"] { tab.click(step) }
  expect becomes_true(5s, () => {
    expect not tab.overflows_horizontally(css("html"))
    tab.is_visible("You found it!")
  })
}
