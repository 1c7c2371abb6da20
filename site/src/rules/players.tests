// Two automatic players, which the tests use to play whole rounds.
import ./chase { Chase }
import ./geometry { Heading, pixel }

// This one runs for the next gate, and takes no notice of the dogs.
pub fn heedless(chase: Chase) -> Heading {
  (gate, fox) = (chase.exit(), chase.field.fox.position)
  offset = gate.center.offset_to(fox, gate.heading)
  through = if offset.ahead < 0 { gate.heading } else { (gate.heading + 180) % 360 }
  if offset.right.abs() > 30 * pixel + offset.ahead.abs() {
    return fox.heading_to(gate.center.moved((through + 180) % 360, 45 * pixel))
  }

  fox.heading_to(gate.center.moved(through, 15 * pixel))
}

// This one also swerves across the nose of any chaser that comes within `nerve` pixels.
pub fn swerving(chase: Chase, nerve: u8 = 75) -> Heading {
  fox = chase.field.fox
  near = chase.field.dogs.filter(dog => {
    dog.target == :fox and dog.body.position.is_within(Int(nerve) * pixel, fox.position)
  })

  threat = near.min_by(dog => dog.body.position.distance(fox.position)) else return heedless(chase)
  across = (threat.body.heading + 90) % 360
  if geometry.angle_between(fox.heading, across) <= 90 { across } else { (across + 180) % 360 }
}
