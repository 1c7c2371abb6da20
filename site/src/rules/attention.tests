import ./helpers { body_at, field_with }

// The greyhound is at (300, 300), facing east. Unless the poodle is placed, the corgi is closest.
fn greyhound_target(field: Field) -> Runner? { new_target(field.dog(:greyhound), field) }

test "a fox that brushes across its chaser's nose sends it after the closest dog" {
  heading = each(55, 90, 125, 270)
  expect greyhound_target(field_with(body_at(350, 300, heading))) == :dog(:corgi)
}

test "running away from a dog, or at it, is no brush" {
  heading = each(0, 54, 126, 180, 306)
  expect greyhound_target(field_with(body_at(350, 300, heading))) is none
}

test "a brush has to be close, and in front" {
  expect greyhound_target(field_with(body_at(364, 300, 90))) is not none
  expect greyhound_target(field_with(body_at(365, 300, 90))) is none
  expect greyhound_target(field_with(body_at(330, 329, 90))) is not none
  expect greyhound_target(field_with(body_at(330, 331, 90))) is none
  expect greyhound_target(field_with(body_at(330, 269, 90))) is none
  expect greyhound_target(field_with(body_at(270, 300, 90))) is none
}

test "a dog that crosses in front of another becomes its target, and stays so if it crosses again" {
  field = field_with(body_at(700, 300, 0), poodle: body_at(340, 300, 270))
  expect greyhound_target(field) == :dog(:poodle)
  expect new_target(after_switch(field, :dog(:poodle), 30), field) is none
}

test "a dog that only stands sideways in front of another isn't crossing it" {
  standing = Body { ..body_at(340, 300, 270), travel: none }
  expect greyhound_target(field_with(body_at(700, 300, 0), poodle: standing)) is none
}

test "the fox wins a dog back by crossing it again, once the double take is over" {
  field = field_with(body_at(350, 300, 90))
  expect new_target(after_switch(field, :dog(:corgi), 29), field) is none
  expect new_target(after_switch(field, :dog(:corgi), 30), field) == :fox
}

// The greyhound, once it has switched targets and then stood still for some ticks.
fn after_switch(field: Field, target: Runner, ticks: Int) -> Dog {
  require target != :dog(:greyhound)

  var dog = field.dog(:greyhound)
  dog.switch_to(target)
  for _ in 0..ticks { dog.run_toward(geometry.at_pixel(900, 300), 0) }
  dog
}

test "a dog takes the ball only from right under its nose, and not during a brush" {
  dog = field_with(body_at(0, 0, 0)).dog(:greyhound)
  expect takes_ball(dog, body_at(324, 300, 0)) and takes_ball(dog, body_at(324, 300, 180))
  expect not takes_ball(dog, body_at(325, 300, 0))
  expect not takes_ball(dog, body_at(290, 300, 0))
  expect not takes_ball(dog, body_at(320, 300, 90))
}

test "a dog that's after another dog, or in a double take, leaves the ball alone" {
  field = field_with(body_at(320, 300, 0))
  expect not takes_ball(after_switch(field, :dog(:corgi), 30), field.fox)
  expect not takes_ball(after_switch(field, :fox, 29), field.fox)
  expect takes_ball(after_switch(field, :fox, 30), field.fox)
}
