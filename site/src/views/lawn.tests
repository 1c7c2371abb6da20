// The player steers by the picture, so it has to show what the rules go by.
import test_tabs { BrowserTab, css, open_tab, wait }
import ../helpers { drawn, numbers, point_of, running_tab }
import ../rules/geometry { Point }
import ../rules/park { Park }
import ../layout

with test_tabs, layout.Layout = helpers.Unmeasured {}

fn position(tab: BrowserTab, selector: Str) -> Point {
  [x, y] = numbers(tab, selector, "transform") else panic("that isn't a point")
  point_of(x, y)
}

test "each park's gates and hedges are drawn where the rules have them" {
  (tab, place) = (open_tab("/"), each(Park.all))
  tab.click("{place.title}, 0 rosettes")
  course = place.course()
  expect tab.count(css(".gate")) == course.gates.size
  for i, gate in course.gates {
    sign = ".gate:nth-of-type({i + 1})"
    expect position(tab, sign) == gate.center
    expect numbers(tab, "{sign} > g", "transform") == [F64(gate.heading)]
    expect tab.attribute(css("{sign} .ribbon"), "d") == "M 0 -38 V 38"
  }

  expect tab.count(css(".hedge")) == course.bushes.size
  for bush in course.bushes {
    expect tab.count(css(".hedge[transform='{picture.at(bush)}']")) == 1
  }
}

test "a fox that runs into any side of the fence is drawn whole" {
  set_time_limit(120s)
  (key, x, y) = each(("up", -1, 20), ("down", -1, 620), ("left", 20, -1), ("right", 940, -1))
  tab = running_tab()
  tab.key_down(key)
  wait(4s)
  fox = drawn(tab, ".fox").position
  expect fox.x == 100 * x or fox.y == 100 * y
  expect helpers.is_inside(tab, ".fox", ".board")
}

test "the fox runs to the very spot that's drawn under the pointer" {
  tab = running_tab()
  (board, plate) =
    (tab.bounding_box(css(".board")), tab.bounding_box(css(".gate:nth-of-type(4) .plate")))
  tab.point_at(
    css(".board"),
    plate.x + plate.width / 2.0 - board.x,
    plate.y + plate.height / 2.0 - board.y,
  )
  wait(2s)
  expect helpers.points(tab, ".fox-trail .trail")
    .any(point => point.is_within(300, point_of(330.0, 500.0)))
}
