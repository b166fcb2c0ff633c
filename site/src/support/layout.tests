// Where the parts of the friend's screen are in its window.
import test_tabs { BrowserTab, css }

pub fn card_and_buttons() -> Text { css("header > :is(button, a), .cloth-card") }

// Expects each part to be in view and clear of the others, with no sideways scrolling.
pub fn expect_fit(tab: BrowserTab, width: Int, height: Int) {
  parts = tab.bounding_boxes(card_and_buttons())
  expect parts.size == 5 and not tab.overflows_horizontally(css("html"))
  for i, part in parts {
    expect part.x >= 0.0 and part.x + part.width <= F64(width)
    expect part.y >= 0.0 and part.y + part.height <= F64(height)
    expect not parts[..i].any(other => other.overlaps(part))
  }
}
