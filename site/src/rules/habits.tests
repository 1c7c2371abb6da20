import ./geometry { at_pixel }
import ./helpers { body_at, field_with }

// The greyhound is at (300, 300), and the exit is at (800, 100).
fn greyhound_aim(field: Field) -> Point {
  aim(field.dog(:greyhound), field, at_pixel(800, 100), latest)
}

test "one habit runs straight at its target" {
  expect greyhound_aim(field_with(body_at(400, 300, 90))) == at_pixel(400, 300)
  expect greyhound_aim(field_with(body_at(940, 20, 90))) == at_pixel(940, 20)
}

test "one aims ahead, and further ahead of a distant target, up to a limit" {
  expect greyhound_aim(field_with(body_at(400, 300, 90), habit: :lead)) == at_pixel(400, 380)
  expect greyhound_aim(field_with(body_at(500, 300, 90), habit: :lead)) == at_pixel(500, 460)
  expect greyhound_aim(field_with(body_at(800, 300, 90), habit: :lead)) == at_pixel(800, 540)
}

test "one gets between its target and the exit, and closes in once it's near" {
  expect greyhound_aim(field_with(body_at(500, 100, 90), habit: :cut_off)) == at_pixel(700, 100)

  // The fox is 85 pixels off, which is half of the closing range, and the exit is due south of it.
  near = field_with(body_at(385, 300, 0), habit: :cut_off)
  expect aim(near.dog(:greyhound), near, at_pixel(385, 600), latest)
    == Point { x: 38_500, y: 34_250 }
}

test "one copies whoever is closest, whether that's the fox or a dog" {
  fox = body_at(400, 300, 90)
  expect greyhound_aim(field_with(fox, habit: :mimic)) == at_pixel(345, 390)
  poodle = body_at(250, 300, 270)
  expect greyhound_aim(field_with(fox, habit: :mimic, poodle: poodle)) == at_pixel(345, 210)
}

test "no dog aims beyond the fence" {
  expect greyhound_aim(field_with(body_at(900, 300, 0), habit: :lead)) == at_pixel(920, 300)
}

test "every deal gives out each habit once, and no two deals are alike" {
  hands = List.filled_by(deal_count, deal => dealt(deal))
  expect hands.all(hand => hand.size == 4 and Habit.all.all(habit => hand.has(habit)))
  expect Set.of(hands).size == 24
}
