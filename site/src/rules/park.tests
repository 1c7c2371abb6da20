test "a gate is passed by crossing between its posts, in either direction" {
  gate = gate_at(500, 300, 0)
  expect gate.is_passed(at_pixel(498, 330), at_pixel(502, 330))
  expect gate.is_passed(at_pixel(502, 270), at_pixel(498, 270))
  expect not gate.is_passed(at_pixel(498, 345), at_pixel(502, 345))
  expect not gate.is_passed(at_pixel(498, 255), at_pixel(502, 255))
  expect not gate.is_passed(at_pixel(494, 300), at_pixel(498, 300))
}

test "a hedge stands on both sides of its gate" {
  expect gate_at(500, 300, 0, bushes: 1).bushes() == [at_pixel(500, 358), at_pixel(500, 242)]
}

test "in every park, the gateways are clear and the hedges are inside the fence" {
  course = each(Park.all).course()
  expect course.bushes.all(bush => is_inside_fence(bush) and course.is_in_hedge(bush))
  for gate in course.gates {
    for heading in 0..360 by 45 {
      expect not course.is_in_hedge(gate.center.moved(heading, 35 * pixel))
      expect is_inside_fence(gate.center.moved(heading, 10 * pixel))
    }
  }
}

test "only a point outside the fence is moved to bring it inside" (point: Point) {
  expect is_inside_fence(inside_fence(point))
  expect (inside_fence(point) == point) == is_inside_fence(point)
}

expect Park.green.next() == :blossom and Park.moon.next() is none
