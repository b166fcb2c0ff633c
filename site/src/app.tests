import test_tabs { css, open_tab, wait }
import ./rules/geometry { distance, toward }
import ./support/gestures { draw, open_calm, tap_slider }
import ./support/reading { attribute_of, hint, message_lines, percent_open, points_in, teeth_of }

with test_tabs

test "the first card in README.md is made, sent and opened just as it says" {
  set_time_limit(2m)
  maker = open_tab("/")
  for step in ["New", "Blank card"] { maker.click(step) }
  draw(maker, [(60.0, 355.0), (480.0, 365.0), (900.0, 360.0)])
  maker.click("Message")
  expect maker.is_focused("Your message")
  maker.paste("Your message", "Happy birthday, Mum!")
  expect message_lines(maker, 2).join(" ") == "Happy birthday, Mum!"
  for step in ["Send", "Copy link"] { maker.click(step) }

  friend = open_tab("/#" + ((maker.copied() else "").cut('#').1 else ""))
  expect hint(friend) == "There's something inside. Pull the zipper!"
  tap_slider(friend, 1)
  expect hint(friend) == "You found it! Happy birthday, Mum!"
}

test "the teeth that are drawn alternate, and are evenly spaced" {
  tab = open_tab("/")
  teeth = teeth_of(tab, 1)
  expect teeth.size > 100
  expect tab.count(css(".sheet-1 .tooth.left:nth-child(odd)")) == teeth.size.ceil_div(2)
  expect tab.count(css(".sheet-1 .tooth.right:nth-child(even)")) == teeth.size / 2
  for i in 1..teeth.size { expect distance(teeth[i - 1], teeth[i]).is_near(7.0, 0.15) }
}

test "the sample opens part of the way by itself, unless motion isn't wanted" {
  set_time_limit(2m)
  (lively, calm) = (open_tab("/"), open_calm(browser: "calm"))
  wait(1500ms)
  expect 50 < percent_open(lively, 1) < 80 and percent_open(calm, 1) == 0
}

test "sound stays off once it's turned off" {
  tab = open_calm()
  tab.click("Turn sound off")
  tab.reload()
  tap_slider(tab, 1)
  expect tab.is_visible("Turn sound on") and percent_open(tab, 1) == 100
}

test "both screens fit a phone" {
  tab = open_calm()
  tab.resize(360, 740)
  for step in ["Patch", "Words", "Message", "Preview"] {
    tab.click(step)
    expect not tab.overflows_horizontally(css("html"))
    expect tab.bounding_box(css(".cloth-card")).width > 330.0
  }
}

test "random clicks, keys and reloads never break the page" {
  set_time_limit(2m)
  open_calm().run_random_steps(60)
}

test "teeth are drawn square to the zipper, with the two rows facing each other" {
  tab = open_calm()
  teeth = teeth_of(tab, 1)
  for i in 1..teeth.size - 1 by 9 {
    transform = attribute_of(tab, ".sheet-1 .tooth:nth-child({i + 1})", "transform")
    degrees = points_in("0 {transform}")[1].y
    agreement = toward(degrees.to_radians()).dot((teeth[i + 1] - teeth[i - 1]) / 14.0)
    expect agreement.is_near(if i % 2 == 0 { 1.0 } else { -1.0 }, 0.02)
  }
}

test "each sheet lies under the one before, and is cut by its own zippers" {
  tab = open_calm()
  for sheet in 1..=2 { tap_slider(tab, sheet) }
  for sheet in 1..=3 {
    expect attribute_of(tab, ".sheet-{sheet}", "style").contains("z-index: {-2 * sheet}")
    cut = attribute_of(tab, ".sheet-{sheet} > :first-child", "id")
    expect attribute_of(tab, ".sheet-{sheet} > g[clip-path]", "clip-path") == "url(#{cut})"
    expect attribute_of(tab, ".sheet-{sheet} .cut", "clip-rule") == "evenodd"
  }
}
