import ./helpers { body_at }
import ./players
import ./run { Run }
import ./runners { Runner }

fn played(place: Park, deal: Deal, steer: fn(Chase) -> Heading) -> Chase {
  var chase = Chase(place, deal)
  while chase.outcome is none { chase.step(steer(chase)) }
  chase
}

test "every dog starts out after the fox, with the habit that it was dealt" {
  deal = each(0..24)
  dogs = Chase(:green, deal).field.dogs
  expect dogs.map(dog => dog.habit) == habits.dealt(deal)
  expect dogs.all(dog => dog.target == :fox)
}

test "the dogs set off two seconds apart" {
  start = Chase(each(Park.all), each(0, 23))
  for (tick, running) in [(0, 1), (79, 1), (80, 2), (159, 2), (160, 3), (239, 3), (240, 4)] {
    dogs = stepped(Chase { ..start, ticks: tick }).field.dogs
    moved = dogs.filter(dog => dog.body.position != start.field.dog(dog.breed).body.position)
    expect moved.map(dog => dog.breed) == Breed.all[..running]
  }
}

// How far each dog runs in a tick, when all four are at one point and facing the fox.
fn strides(place: Park, from: Point) -> List<Int> {
  dogs = Breed.all.map(breed => Dog(breed, :straight, Body { position: from, heading: 0 }))
  fox = Body { position: from.moved(0, 100 * pixel), heading: 0 }
  chase = stepped(Chase { ..Chase(place, 0), field: Field(fox, dogs), ticks: 240 })
  chase.field.dogs.map(dog => dog.body.position.x - from.x)
}

test "every dog is faster in each park than in the one before" {
  by_park = Park.all.map(place => strides(place, at_pixel(400, 320)))
  expect by_park[0] == [360, 333, 312, 292] and by_park[4] == [530, 490, 460, 430]
  for i in 1..by_park.size {
    for dog in 0..4 { expect by_park[i - 1][dog] < by_park[i][dog] }
  }
}

test "a hedge slows every dog, in every park" {
  place = each(Park.all)
  expect strides(place, place.course().bushes[0]) == [238, 220, 207, 193]
}

test "every park can be escaped, however the habits are dealt" {
  set_time_limit(120s)
  place = each(Park.all)
  for deal in 0..24 {
    nerves: List<u8> = [75, 65, 90, 55]
    expect nerves.any(nerve => {
      played(place, deal, chase => players.swerving(chase, nerve: nerve)).outcome == :escaped
    })
  }
}

test "ignoring the dogs usually loses the ball, even in the first park" {
  outcomes = List.filled_by(24, deal => played(:green, deal, players.heedless).outcome)
  expect outcomes.count(outcome => outcome is some(:caught(_))) > 12
}

// A chase on Puppy Green, whose first two gates are at (620, 170) and (680, 470).
fn with_fox_at(x: Int, y: Int) -> Chase {
  chase = Chase(:green, 0)
  Chase { ..chase, field: Field(Body { position: at_pixel(x, y), heading: 0 }, chase.field.dogs) }
}

fn stepped(take chase: Chase) -> Chase {
  chase.step(none)
  chase
}

test "only the next gate counts" {
  expect stepped(with_fox_at(618, 170)).gates_passed == 1
  expect stepped(with_fox_at(678, 470)).gates_passed == 0
  expect stepped(with_fox_at(923, 320)).outcome is none
}

test "a hedge slows the fox" {
  expect stepped(with_fox_at(500, 300)).field.fox.position.x == 50_420
  expect stepped(with_fox_at(620, 230)).field.fox.position.x == 62_189
}

test "the park closes after a minute, but an escape on the last tick counts" {
  expect stepped(Chase { ..with_fox_at(500, 300), ticks: 2398 }).outcome is none
  expect stepped(Chase { ..with_fox_at(500, 300), ticks: 2399 }).outcome == :locked_in
  expect stepped(Chase { ..with_fox_at(923, 320), ticks: 2399, gates_passed: 4 }).outcome
    == :escaped
}

test "the dogs keep the rules however the fox is steered" (
  place: Park,
  deal: Deal,
  moves: List<Heading>,
) {
  var run = Run(place, deal)
  for heading in moves {
    for _ in 0..20 { run.step(heading) }
  }

  expect_fair(run)
}

test "the dogs keep the rules through whole rounds of brushes" {
  set_time_limit(120s)
  expect_fair(players.finished(each(Park.all), each(0..24)))
}

// This measures the recorded positions in floats, and shares no geometry with the code or its
// claims.
fn expect_fair(run: Run) {
  for tick in 1..run.frames.size {
    (earlier, before) = (run.frames[max(tick - 2, 0)].field, run.frames[tick - 1].field)
    for dog in run.frames[tick].field.dogs {
      was = before.dog(dog.breed)
      (speed, turn) = [(530.0, 3), (490.0, 4), (460.0, 5), (430.0, 6)][Int(dog.breed)]
      expect measure(was.body, dog.body, 0).0 <= speed
      expect cosine(dog.body.heading - was.body.heading) >= cosine(turn) - 1e-9
      expect park.is_inside_fence(dog.body.position)
      if dog.target != was.target {
        is_brush = was.target == :fox and is_seen_crossing(:fox, was.body, earlier, before)
        expect is_seen_crossing(dog.target, was.body, earlier, before)
          or (is_brush and dog.target == seen_closest(was, before))
      }
    }
  }
}

fn is_seen_crossing(runner: Runner, dog: Body, earlier: Field, now: Field) -> Bool {
  (distance, ahead) = measure(dog, now.body(runner), dog.heading)
  (stride, along) = measure(earlier.body(runner), now.body(runner), dog.heading)
  distance <= 6400.0 and ahead > 0.7 * distance and along.abs() < stride * cosine(54)
}

fn seen_closest(dog: Dog, field: Field) -> Runner? {
  others = field.dogs.filter(other => other.breed != dog.breed)
  :dog((try others.min_by(other => measure(dog.body, other.body, 0).0)).breed)
}

// How far it is from one body to another, and how much of that is along a heading.
fn measure(from: Body, to: Body, heading: Int) -> (F64, F64) {
  (x, y) = (F64(to.position.x - from.position.x), F64(to.position.y - from.position.y))
  (x.hypot(y), x * cosine(heading) + y * cosine(heading - 90))
}

fn cosine(degrees: Int) -> F64 { F64(degrees).to_radians().cos() }

test "an escape goes through every gate in turn, and counts each one as it does" {
  set_time_limit(120s)
  run = players.finished(each(Park.all), 3 * each(0..8))
  (gates, route) = (run.chase.course.gates, run.frames.map(frame => frame.field.fox))
  var passed = 0
  for tick in 1..route.size {
    is_counted = run.frames[tick].exit != run.frames[tick - 1].exit
      or (tick == run.chase.ticks and run.chase.outcome == :escaped)
    expect is_seen_through(gates[passed], route[tick - 1], route[tick], is_counted) == is_counted
    if is_counted { passed += 1 }
    expect run.frames[tick].exit == gates[min(passed, gates.size - 1)].center
  }

  expect run.chase.gates_passed == passed
  expect (run.chase.outcome == :escaped) == (passed == gates.size)
}

// The rules round, so within a fiftieth of a pixel of a gate's line or posts, either answer is
// fair.
fn is_seen_through(gate: Gate, from: Body, to: Body, if_in_doubt: Bool) -> Bool {
  slack = if if_in_doubt { 2.0 } else { -2.0 }
  middle = Body { position: gate.center, heading: gate.heading }
  (start, end) = (measure(middle, from, gate.heading).1, measure(middle, to, gate.heading).1)
  min(start, end) < slack
    and max(start, end) > -slack
    and measure(middle, to, gate.heading + 90).1.abs() < 3800.0 + slack
}

test "the dog that runs straight catches a slower fox that keeps to the fence" {
  // In this deal the greyhound runs straight, and the others haven't set off.
  start = Chase(:moon, 0)
  var dogs = copy start.field.dogs
  dogs[0] = Dog(:greyhound, :straight, Body { position: at_pixel(100, 40), heading: 0 })
  fox = Body { position: at_pixel(160, 20), heading: 0 }
  var chase = Chase { ..start, field: Field(fox, dogs) }
  for _ in 0..60 { chase.step(none) }
  expect chase.outcome == :caught(:greyhound)
}

// Fifi after one tick, in which the fox crosses 40 pixels in front of her while she's chasing Dash.
fn crossed_poodle(is_outfoxed: Bool, corgi: Body) -> Dog {
  var poodle = Dog(:poodle, :cut_off, body_at(450, 300, 0))
  poodle.switch_to(:dog(:greyhound))
  while poodle.double_take > 0 { poodle.run_toward(at_pixel(900, 300), 0) }
  field = Field(body_at(490, 300, 90), [
    Dog(:greyhound, :straight, body_at(800, 300, 0)),
    Dog(:dalmatian, :lead, body_at(900, 600, 0)),
    poodle,
    Dog(:corgi, :mimic, corgi),
  ])

  var chase = Chase { ..Chase(:green, 0), field, ticks: 240 }
  chase.outfox(if is_outfoxed { :poodle } else { :greyhound })
  stepped(chase).field.dog(:poodle)
}

test "the fox can't draw an outfoxed dog back, but a dog that crosses with the fox draws it" {
  (far_off, crossing) = (body_at(70, 570, 0), body_at(500, 300, 270))
  unmoved = crossed_poodle(true, far_off)
  expect unmoved.target == :dog(:greyhound) and unmoved.double_take == 0
  expect crossed_poodle(true, crossing).target == :dog(:corgi)
  expect crossed_poodle(false, far_off).target == :fox
  expect crossed_poodle(false, crossing).target == :fox
}

test "outfoxing changes nothing until the fox would have drawn a dog back" {
  set_time_limit(120s)
  var plain = Chase(each(Park.all), 5 * each(0..5))
  var outfoxed = copy plain
  for breed in Breed.all { outfoxed.outfox(breed) }
  while plain.outcome is none {
    (before, steering) = (copy plain.field, players.swerving(plain))
    plain.step(steering)
    outfoxed.step(steering)
    if plain.field.dogs.first_where(
      dog => dog.target == :fox and before.dog(dog.breed).target != :fox
    ) is some(dog) {
      expect outfoxed.field.dog(dog.breed).target != :fox
      return
    }

    expect outfoxed.field.dogs == plain.field.dogs.map(dog => dog.outfoxed())
    expect outfoxed.outcome == plain.outcome
  }
}
