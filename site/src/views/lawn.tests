// The player steers by the picture, so it has to show what the rules go by.
import test_tabs { BrowserTab, css, open_tab }
import ../helpers { numbers, point_of }
import ../rules/geometry { Point }
import ../rules/park { Park }

with test_tabs

fn position(tab: BrowserTab, selector: Str) -> Point {
  [x, y] = numbers(tab, selector, "transform") else panic("that isn't a point")
  point_of(x, y)
}

test "each park's gates and hedges are drawn where the rules have them" {
  (tab, place) = (open_tab("/"), each(Park.all))
  tab.click("{place.title}, 0 rosettes")
  course = place.course()
  expect tab.count(css(".gate")) == course.gates.size
  for i, gate in course.gates {
    sign = ".gate:nth-of-type({i + 1})"
    expect position(tab, sign) == gate.center
    expect numbers(tab, "{sign} > g", "transform") == [F64(gate.heading)]
    expect tab.attribute(css("{sign} .ribbon"), "d") == "M 0 -38 V 38"
  }

  expect tab.count(css(".hedge")) == course.bushes.size
  for bush in course.bushes {
    expect tab.count(css(".hedge[transform='{picture.at(bush)}']")) == 1
  }
}
