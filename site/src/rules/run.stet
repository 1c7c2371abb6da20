// A chase together with its history, from which the trails and the final drawing are made.
import ./attention
import ./chase { Chase }
import ./geometry { Heading, Point }
import ./habits { Deal, Edition }
import ./park { Park }
import ./runners { Breed, Field, Runner, ticks_per_second }

// A spiral is when no dog is chasing the fox, and it counts once it has lasted this long.
pub const spiral_goal = 3 * ticks_per_second

pub data Frame { field: Field, exit: Point, edition: Edition }

// It's a brush if the fox turned its own chaser onto another dog.
pub data Switch { tick: Size, breed: Breed, target: Runner, position: Point, is_brush: Bool }

pub type Run {
  pub readonly deal: Deal,
  pub readonly chase: Chase,
  pub readonly frames: List<Frame>,
  pub readonly switches: List<Switch> = [],
  pub readonly spiral_ticks: Size = 0,
  pub readonly longest_spiral: Size = 0,
}
  // There's a frame for the start, and one for every tick.
  claim @frames.size == @chase.ticks + 1
  claim identical(@frames[@chase.ticks].field, @chase.field)
  // Each dog has the habit that it was dealt.
  claim every i, dog in @chase.field.dogs { dog.secret_habit() == habits.dealt(@deal)[i] }
  // The brief's rules hold from the first frame to the last.
  claim every tick in 1..@frames.size { is_fair(@frames[tick - 1].field, @frames[tick].field) }
  // An outfoxed dog that's chasing another dog never chases the fox again.
  claim every later in 0..@frames.size {
    every earlier in 0..later { stays_outfoxed(@frames[earlier].field, @frames[later].field) }
  }
  claim @spiral_ticks <= @longest_spiral <= @chase.ticks

spec fn is_fair(before: Field, after: Field) -> Bool {
  every i, was in before.dogs {
    now = after.dogs[i]
    now.secret_habit() == was.secret_habit()
      and (now.target == was.target or attention.is_crossed(was, before))
      and was.breed.can_step(was.body, now.body)
  }
}

spec fn stays_outfoxed(earlier: Field, later: Field) -> Bool {
  every i, was in earlier.dogs {
    now = later.dogs[i]
    if was.is_outfoxed {
      now.is_outfoxed and (was.target == :fox or now.target != :fox)
    }
  }
}

pub fn Run.new(place: Park, deal: Deal, edition: Edition = habits.latest) -> Run {
  claim result.deal == deal and result.chase.park == place and result.chase.ticks == 0
  claim result.chase.edition == edition

  chase = Chase(place, deal, edition: edition)
  Run { deal, chase, frames: [frame_of(chase)] }
}

fn frame_of(chase: Chase) -> Frame {
  Frame { field: chase.field, exit: chase.exit().center, edition: chase.edition }
}

pub fn Run.step(edit self, steering: Heading?) {
  claim never panics
  claim @deal == old @deal and @chase.park == old @chase.park

  // It adds one frame, and never rewrites the earlier ones.
  claim if old @chase.outcome is none {
    @chase.ticks == old @chase.ticks + 1 and identical(@frames[..@chase.ticks], old @frames[..])
  } else {
    identical(self, old self)
  }

  if @chase.outcome is not none { return }
  before = copy @chase.field
  @chase.step(steering)
  @frames.push(frame_of(@chase))
  @switches.append(switches_between(before, @chase.field, @chase.ticks))
  @spiral_ticks = if @chase.field.dogs.any(dog => dog.target == :fox) {
    0
  } else {
    @spiral_ticks + 1
  }

  @longest_spiral = max(@longest_spiral, @spiral_ticks)
}

// This counts from the next tick, so it's recorded in the frame that that tick starts from.
pub fn Run.outfox(edit self, breed: Breed) {
  claim @chase.ticks == old @chase.ticks
  claim every tick in 0..@chase.ticks { identical(@frames[tick], (old @frames)[tick]) }

  if @chase.outcome is not none { return }
  @chase.outfox(breed)
  @frames[@chase.ticks].field = @chase.field
}

fn switches_between(before: Field, after: Field, tick: Size) -> List<Switch> {
  after.dogs.filter(dog => dog.target != before.dog(dog.breed).target).map(dog => {
    was = before.dog(dog.breed)
    is_brush = was.target == :fox and attention.crosses_in_front(before.fox, was.body)
    Switch { tick, breed: dog.breed, target: dog.target, position: was.body.position, is_brush }
  })
}

pub fn Run.brushes(self) -> Int { @switches.count(switch => switch.is_brush) }

pub fn Run.has_spiraled(self) -> Bool { @longest_spiral >= spiral_goal }

// Where a runner was at each of these ticks, including both ends.
pub fn Run.curve(self, runner: Runner, from: Size, to: Size) -> List<Point> {
  @frames[from..to + 1].map(frame => frame.field.body(runner).position)
}
