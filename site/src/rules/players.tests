// Automatic players, which the tests use to play whole rounds.
import ./chase { Chase }
import ./geometry { Heading, pixel }
import ./habits { Deal }
import ./park { Gate, Park }
import ./run { Run }
import ./runners { Body }

// This one runs for the next gate, and takes no notice of the dogs.
pub fn heedless(chase: Chase) -> Heading { dodge(chase.field.fox, [], chase.exit()) }

// This one also swerves across the nose of any chaser that comes within `nerve` pixels.
pub fn swerving(chase: Chase, nerve: u8 = 75) -> Heading {
  chasers = chase.field.dogs.filter(dog => dog.target == :fox).map(dog => dog.body)
  dodge(chase.field.fox, chasers, chase.exit(), nerve: nerve)
}

pub fn dodge(fox: Body, chasers: [Body], gate: Gate, nerve: u8 = 75) -> Heading {
  near = chasers.filter(dog => dog.position.is_within(Int(nerve) * pixel, fox.position))
  if near.min_by(dog => dog.position.distance(fox.position)) is some(dog) {
    return across(fox, dog)
  }

  // From the side, it has to get in front of the gate first.
  offset = gate.center.offset_to(fox.position, gate.heading)
  through = if offset.ahead < 0 { gate.heading } else { (gate.heading + 180) % 360 }
  if offset.right.abs() > 30 * pixel + offset.ahead.abs() {
    return fox.position.heading_to(gate.center.moved((through + 180) % 360, 45 * pixel))
  }

  fox.position.heading_to(gate.center.moved(through, 15 * pixel))
}

pub fn across(fox: Body, dog: Body) -> Heading {
  right = (dog.heading + 90) % 360
  if geometry.angle_between(fox.heading, right) <= 90 { right } else { (right + 180) % 360 }
}

// A whole round by the swerving player.
pub fn finished(place: Park, deal: Deal) -> Run {
  var run = Run(place, deal)
  while run.chase.outcome is none { run.step(swerving(run.chase)) }
  run
}

// An escape from Puppy Green in the first deal, which the arrow keys can follow. Each digit is a
// heading in eighths of a turn, and is held for eight ticks.
const route = "7777700772222222221733447555555555555442022221226262545000200000021377777777727707"

pub const fifi_called_at = 440

pub fn on_route(tick: Int) -> Heading { 45 * Int(route[tick / 8] - '0') }

pub fn outfoxing_fifi() -> Run {
  var run = Run(:green, 0)
  while run.chase.outcome is none {
    if run.chase.ticks == fifi_called_at { run.outfox(:poodle) }
    run.step(on_route(run.chase.ticks))
  }

  run
}
