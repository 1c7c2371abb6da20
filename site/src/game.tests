import ./rules/helpers { body_at, field_with }

test "only a dog that's close, and after the fox, slows time down" {
  // The greyhound is at (300, 300).
  near = field_with(body_at(405, 300, 0))
  expect wanted_rate(near) == 0.55
  expect wanted_rate(field_with(body_at(406, 300, 0))) == 1.0

  var dogs = copy near.dogs
  dogs[0].switch_to(:dog(:corgi))
  expect wanted_rate(Field(near.fox, dogs)) == 1.0
}
