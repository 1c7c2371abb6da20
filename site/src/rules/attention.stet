// What a dog does about the runners under its nose: it switches targets, or takes the ball.
import ./geometry { Length, angle_between, pixel }
import ./runners
import ./runners { Body, Dog, Field, Runner }

// A dog notices what passes through a quarter circle of this radius in front of it.
pub const reach = 64 * pixel

const bite = 24 * pixel

// A runner whose heading is any nearer to the dog's line than this is going along it, not across.
const shallowest_crossing = 55

pub fn crosses_in_front(runner: Body, dog: Body) -> Bool {
  spec moves_across = runner.travel is some(way) and 55 <= angle_between(dog.heading, way) <= 125
  claim result == (moves_across and is_in_fan(runner, dog, 64 * pixel))

  travel = runner.travel else return false
  is_across = (angle_between(dog.heading, travel) - 90).abs() <= 90 - shallowest_crossing
  is_across and is_under_nose(runner, dog)
}

fn is_under_nose(runner: Body, dog: Body) -> Bool {
  offset = dog.position.offset_to(runner.position, dog.heading)
  dog.position.is_within(reach, runner.position) and offset.right.abs() < offset.ahead
}

pub fn takes_ball(dog: Dog, fox: Body) -> Bool {
  spec is_alert = dog.target == :fox and dog.double_take == 0
  spec is_at_jaws = is_in_fan(fox, dog.body, 24 * pixel)
  claim result == (is_alert and is_at_jaws and not crosses_in_front(fox, dog.body))

  dog.target == :fox
    and dog.double_take == 0
    and dog.body.position.is_within(bite, fox.position)
    and is_under_nose(fox, dog.body)
    and not crosses_in_front(fox, dog.body)
}

// A dog goes after whoever crosses in front of it. If that's the fox that it's already chasing,
// it loses track of the fox, and goes after the closest dog instead. Once an outfoxed dog is after
// another dog, it takes no notice of the fox.
pub fn new_target(dog: Dog, field: Field) -> Runner? {
  claim result != :dog(dog.breed) and result != dog.target
  claim result is none or is_crossed(dog, field)

  // The player can count on a good brush.
  claim if dog.target == :fox and dog.double_take == 0 and crosses_in_front(field.fox, dog.body) {
    result is some(:dog(_))
  }

  if dog.double_take > 0 { return none }
  heeds_fox = dog.target == :fox or not dog.is_outfoxed
  if heeds_fox and crosses_in_front(field.fox, dog.body) {
    return if dog.target == :fox { :dog(field.closest_dog(dog)) } else { :fox }
  }

  runners.all.first_where(runner => {
    runner != :fox
      and runner != dog.target
      and runner != :dog(dog.breed)
      and crosses_in_front(field.body(runner), dog.body)
  })
}

pub spec fn is_crossed(dog: Dog, field: Field) -> Bool {
  any runner in runners.all {
    runner != :dog(dog.breed) and crosses_in_front(field.body(runner), dog.body)
  }
}

pub spec fn is_brushed(dog: Dog, field: Field) -> Bool {
  dog.target == :fox and crosses_in_front(field.fox, dog.body)
}

// A fan reaches 45 degrees to each side of a dog's nose.
spec fn is_in_fan(runner: Body, dog: Body, radius: Length) -> Bool {
  offset = dog.position.offset_to(runner.position, dog.heading)
  dog.position.is_within(radius, runner.position) and -offset.ahead < offset.right < offset.ahead
}
