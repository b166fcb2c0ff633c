// The things that a person does on the card, for the page tests.
import test_tabs { BrowserTab, css, open_blank_tab, wait }
import ../art/sample { sample_card }
import ../rules/geometry { Point, card_width }
import ../rules/link
import ./reading { slider_of }
import ./strokes { through }

// The cloth doesn't swing for someone who has asked for less motion, which saves a test many
// frames.
fn visit_calmly(take tab: BrowserTab, address: Str) -> BrowserTab {
  tab.set_reduced_motion(true)
  tab.visit(address)
  tab
}

pub fn open_calm(address: Str = "/", browser: Str = "tab") -> BrowserTab {
  visit_calmly(open_blank_tab(browser: browser), address)
}

// A calm tab with a touch screen of this size.
pub fn open_phone(width: Int, height: Int, address: Str = "/") -> BrowserTab {
  tab = open_blank_tab()
  tab.add_touch_screen()
  tab.resize(width, height)
  visit_calmly(tab, address)
}

pub fn sample_link() -> Text { "/#{link.code_of(sample_card())}" }

pub fn open_blank_card() -> BrowserTab {
  tab = open_calm()
  tab.click("New")
  tab.click("Blank card")
  tab
}

pub fn surface() -> Text { css(".surface") }

pub fn move_to(tab: BrowserTab, at: Point) { tab.point_at(surface(), at.x, at.y) }

pub fn press_at(tab: BrowserTab, at: Point) {
  move_to(tab, at)
  tab.pointer_down()
}

pub fn drag(tab: BrowserTab, stroke: [Point]) {
  press_at(tab, stroke[0])
  for at in stroke[1..] { move_to(tab, at) }
  tab.pointer_up()
}

pub fn draw(tab: BrowserTab, corners: [(F64, F64)]) { drag(tab, through(corners)) }

// These three wait for the cloth to come to rest. A touch's moves are in pixels from where it
// began.
pub fn touch(tab: BrowserTab, at: Point, moves: [Point]) {
  pixel = card_width / tab.bounding_box(surface()).width
  tab.finger_down(surface(), at.x, at.y)
  for move in moves {
    tab.finger_move(surface(), at.x + move.x * pixel, at.y + move.y * pixel)
  }

  tab.finger_up()
  wait(300ms)
}

pub fn pull_to(tab: BrowserTab, sheet: Int, to: Point) {
  drag(tab, [slider_of(tab, sheet), to])
  wait(2s)
}

pub fn tap_slider(tab: BrowserTab, sheet: Int) {
  drag(tab, [slider_of(tab, sheet)])
  wait(3s)
}

// Pasting is much quicker than typing a key at a time.
pub fn write(tab: BrowserTab, text: Str) {
  tab.click("Message")
  tab.paste("Your message", text)
}

pub fn embroider(tab: BrowserTab, sheet: Int, phrase: Str, x: F64, y: F64) {
  tab.click("Sheet {sheet}")
  tab.click("Words")
  tab.type("Your words", phrase)
  draw(tab, [(x, y)])
}

// A blank card with a long zipper across its middle.
pub fn open_plain_card() -> BrowserTab {
  tab = open_blank_card()
  draw(tab, [(100.0, 360.0), (860.0, 360.0)])
  tab
}

pub fn open_written(text: Str) -> BrowserTab {
  tab = open_plain_card()
  write(tab, text)
  tab
}
