const origin = Point { x: 0, y: 0 }

expect at_pixel(1, 2).distance(at_pixel(4, 6)) == 500
expect origin.is_within(500, at_pixel(3, 4)) and not origin.is_within(499, at_pixel(3, 4))

test "headings go clockwise from east" {
  expect origin.heading_to(at_pixel(5, 0)) == 0
  expect origin.heading_to(at_pixel(5, 5)) == 45
  expect origin.heading_to(at_pixel(-5, 0)) == 180
  expect origin.heading_to(at_pixel(0, -5)) == 270
}

test "a stride goes along its heading, and loses next to nothing by rounding" {
  for heading in 0..360 {
    end = origin.moved(heading, 400)
    expect origin.heading_to(end) == heading
    expect 398 <= origin.distance(end) <= 400
  }
}

test "an offset is measured from the way that one faces" {
  expect origin.offset_to(at_pixel(3, 4), 0) == Offset { ahead: 300, right: 400 }
  expect origin.offset_to(at_pixel(3, 4), 90) == Offset { ahead: 400, right: -300 }
}

test "a turn goes the shorter way, even across east" {
  expect turn_toward(358, 20, 5) == 3
  expect turn_toward(2, 300, 5) == 357
  expect turn_toward(90, 92, 5) == 92
}
