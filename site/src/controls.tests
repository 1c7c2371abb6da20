import test_tabs { css, wait }
import ./helpers { drawn, point_of, running_tab }
import ./layout

with test_tabs, layout.Layout = helpers.Unmeasured {}

test "the keys steer, and the fox runs straight on when they're let go" {
  tab = running_tab()
  tab.key_down("up")
  wait(400ms)
  expect drawn(tab, ".fox").heading == 270
  tab.key_down("d")
  wait(300ms)
  tab.key_up("up")
  tab.key_up("d")
  wait(300ms)
  expect drawn(tab, ".fox").heading == 315
}

test "the fox runs to the pointer, and the gate that it passes is counted" {
  tab = running_tab()
  tab.point_at(css("svg.lawn"), 680.0, 120.0)
  expect tab.texts(css(".gates")) == ["Gates 0 of 5"]
  wait(2s)
  expect tab.texts(css(".gates")) == ["Gates 1 of 5"]
  expect tab.texts(css(".gate.passed")) == ["1"] and tab.texts(css(".gate.next")) == ["2"]
}

test "the fox runs to the very spot that's drawn under the pointer" {
  tab = running_tab()
  (board, plate) =
    (tab.bounding_box(css(".board")), tab.bounding_box(css(".gate:nth-of-type(4) .plate")))
  tab.point_at(
    css(".board"),
    plate.x + plate.width / 2.0 - board.x,
    plate.y + plate.height / 2.0 - board.y,
  )
  wait(2s)
  expect helpers.points(tab, ".fox-trail .trail")
    .any(point => point.is_within(300, point_of(330.0, 500.0)))
}

test "each of the eight steering keys turns the fox its own way" {
  tab = running_tab()
  for (key, heading) in each(
    [("w", 270), ("a", 180), ("s", 90), ("d", 0)],
    [("up", 270), ("left", 180), ("down", 90), ("right", 0)],
  ) {
    tab.key_down(key)
    wait(400ms)
    tab.key_up(key)
    expect drawn(tab, ".fox").heading == heading
  }
}

test "opposite keys cancel out, and the fox runs straight on" {
  tab = running_tab()
  tab.key_down("up")
  wait(400ms)
  tab.key_down("down")
  wait(400ms)
  expect drawn(tab, ".fox").heading == 270
}

test "a key that's part of a browser's shortcut doesn't steer" {
  tab = running_tab()
  tab.key_down(each("ctrl", "alt", "meta"))
  tab.key_down("s")
  wait(400ms)
  expect drawn(tab, ".fox").heading == 0
}

test "a key takes over from the pointer, even once it's let go" {
  tab = running_tab()
  tab.point_at(css("svg.lawn"), 900.0, 320.0)
  tab.key_down("down")
  wait(400ms)
  tab.key_up("down")
  wait(400ms)
  expect drawn(tab, ".fox").heading == 90
}

test "on an upright phone the park is turned, and the fox still goes where it's told" {
  set_time_limit(120s)
  tab = running_tab()
  tab.resize(390, 800)
  expect not tab.overflows_horizontally(css("html"))

  // The left of the screen is the south of the park.
  tab.key_down("left")
  wait(400ms)
  tab.key_up("left")
  expect drawn(tab, ".fox").heading == 90

  // The board is 370 pixels wide, so this is the park's (893, 106).
  tab.finger_down(css(".board"), 300.0, 500.0)
  wait(1s)
  fox = drawn(tab, ".fox")
  expect (fox.heading - fox.position.heading_to(helpers.point_of(893.0, 106.0))).abs() <= 1
}
