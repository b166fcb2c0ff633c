// The friend's screen, in small windows. A page test's scroll bars take up no room, so
// test/windows.mjs has the rest.
import test_tabs { BrowserTab, becomes_true, css }
import ./support/gestures { open_calm, sample_link }

with test_tabs

fn expect_fit(tab: BrowserTab, width: Int, height: Int) {
  parts = tab.bounding_boxes(css("header > :is(button, a), .cloth-card"))
  expect parts.size == 5 and not tab.overflows_horizontally(css("html"))
  for i, part in parts {
    expect part.x >= 0.0 and part.x + part.width <= F64(width)
    expect part.y >= 0.0 and part.y + part.height <= F64(height)
    expect not parts[..i].any(other => other.overlaps(part))
  }
}

test "in a small window the buttons are in view and off the card, which they open" {
  set_time_limit(2m)
  (width, height) = each((568, 320), (600, 360), (360, 480), (320, 320), (360, 740), (740, 360))
  tab = open_calm(sample_link())
  tab.resize(width, height)
  expect_fit(tab, width, height)
  for step in ["Turn sound off", "Open it for me"] { tab.click(step) }
  expect becomes_true(5s, () => {
    expect not tab.overflows_horizontally(css("html"))
    tab.is_visible("You found it!")
  })
}
