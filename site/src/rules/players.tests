// Automatic players, which the tests use to play whole rounds.
import ./chase { Chase }
import ./geometry { Heading, pixel }
import ./habits { Deal }
import ./park { Gate, Park }
import ./run { Run }
import ./runners { Body }

// This one runs for the next gate, and takes no notice of the dogs.
pub fn heedless(chase: Chase) -> Heading { dodge(chase.field.fox, [], chase.exit()) }

// This one also swerves across the nose of any chaser that comes within `nerve` pixels.
pub fn swerving(chase: Chase, nerve: u8 = 75) -> Heading {
  chasers = chase.field.dogs.filter(dog => dog.target == :fox).map(dog => dog.body)
  dodge(chase.field.fox, chasers, chase.exit(), nerve: nerve)
}

pub fn dodge(fox: Body, chasers: [Body], gate: Gate, nerve: u8 = 75) -> Heading {
  near = chasers.filter(dog => dog.position.is_within(Int(nerve) * pixel, fox.position))
  if near.min_by(dog => dog.position.distance(fox.position)) is some(dog) {
    return across(fox, dog)
  }

  // From the side, it has to get in front of the gate first.
  offset = gate.center.offset_to(fox.position, gate.heading)
  through = if offset.ahead < 0 { gate.heading } else { (gate.heading + 180) % 360 }
  if offset.right.abs() > 30 * pixel + offset.ahead.abs() {
    return fox.position.heading_to(gate.center.moved((through + 180) % 360, 45 * pixel))
  }

  fox.position.heading_to(gate.center.moved(through, 15 * pixel))
}

pub fn across(fox: Body, dog: Body) -> Heading {
  right = (dog.heading + 90) % 360
  if geometry.angle_between(fox.heading, right) <= 90 { right } else { (right + 180) % 360 }
}

// A whole round by the swerving player.
pub fn finished(place: Park, deal: Deal) -> Run {
  var run = Run(place, deal)
  while run.chase.outcome is none { run.step(swerving(run.chase)) }
  run
}
