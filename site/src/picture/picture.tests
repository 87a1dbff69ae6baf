import test_tabs { css }
import ../page_helpers { drawn, open_hedge }
import ../rules/geometry { Bounds, Point }

with test_tabs

test "the picture has the measured wire, the lowest wire, the limit and the crown" {
  tab = open_hedge()
  expect drawn(tab, ".measured")[28] == Point { x: 30.0, y: 11.0 }
  expect geometry.bounds(drawn(tab, ".wire"))
    == Bounds { left: 0.0, right: 60.0, bottom: 10.0, top: 12.0 }
  expect tab.attribute(css(".zone"), "stroke-width") == "6"
  expect tab.count(css(".zone path")) == 3
  expect geometry.bounds(drawn(tab, ".crown"))
    == Bounds { left: 28.0, right: 32.0, bottom: 1.0, top: 6.0 }
}
