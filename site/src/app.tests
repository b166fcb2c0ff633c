import test_tabs { css, open_tab }
import ./reading { teeth_of }
import ./rules/geometry { distance }

with test_tabs

test "the teeth that are drawn alternate, and are evenly spaced" {
  tab = open_tab("/")
  teeth = teeth_of(tab, 1)
  expect teeth.size > 100
  expect tab.count(css(".sheet-1 .tooth.left:nth-child(odd)")) == teeth.size.ceil_div(2)
  expect tab.count(css(".sheet-1 .tooth.right:nth-child(even)")) == teeth.size / 2
  for i in 1..teeth.size { expect distance(teeth[i - 1], teeth[i]).is_near(7.0, 0.15) }
}
