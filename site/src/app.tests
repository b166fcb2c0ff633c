import test_tabs { css, open_tab, wait }
import ./gestures { open_calm, tap_slider }
import ./reading { percent_open, teeth_of }
import ./rules/geometry { distance }

with test_tabs

test "the teeth that are drawn alternate, and are evenly spaced" {
  tab = open_tab("/")
  teeth = teeth_of(tab, 1)
  expect teeth.size > 100
  expect tab.count(css(".sheet-1 .tooth.left:nth-child(odd)")) == teeth.size.ceil_div(2)
  expect tab.count(css(".sheet-1 .tooth.right:nth-child(even)")) == teeth.size / 2
  for i in 1..teeth.size { expect distance(teeth[i - 1], teeth[i]).is_near(7.0, 0.15) }
}

test "the sample opens part of the way by itself, unless motion isn't wanted" {
  set_time_limit(2m)
  (lively, calm) = (open_tab("/"), open_calm(browser: "calm"))
  wait(1500ms)
  expect 50 < percent_open(lively, 1) < 80 and percent_open(calm, 1) == 0
}

test "sound stays off once it's turned off" {
  tab = open_calm()
  tab.click("Turn sound off")
  tab.reload()
  tap_slider(tab, 1)
  expect tab.is_visible("Turn sound on") and percent_open(tab, 1) == 100
}

test "both screens fit a phone" {
  tab = open_calm()
  tab.resize(360, 740)
  for step in ["Patch", "Words", "Preview"] {
    tab.click(step)
    expect not tab.overflows_horizontally(css("html"))
    expect tab.bounding_box(css(".cloth-card")).width > 330.0
  }
}

test "random clicks, keys and reloads never break the page" {
  set_time_limit(2m)
  open_calm().run_random_steps(60)
}
