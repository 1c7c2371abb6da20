// One run through a park, a tick at a time. The claims on `Chase.step` are the rules of the game.
import ./attention
import ./geometry { Heading, Point, at_pixel, pixel, turn_toward }
import ./habits { Deal, Edition }
import ./park { Course, Gate, Pace, Park }
import ./runners { Body, Breed, Dog, Field }

pub const closing_time = 60 * runners.ticks_per_second

const release_gap = 2 * runners.ticks_per_second
const hedge_pace = 45
const fox_start = at_pixel(400, 320)
const corners = [at_pixel(70, 70), at_pixel(890, 570), at_pixel(890, 70), at_pixel(70, 570)]

// A hedge slows the dogs in every park, and holds nobody fast.
claim every place: Park { 0 < hedge_pace < place.pace }

pub type Outcome = escaped | caught(Breed) | locked_in

pub type Chase {
  pub readonly edition: Edition,
  pub readonly park: Park,
  pub readonly course: Course,
  pub readonly field: Field,
  pub readonly gates_passed: Size = 0,
  pub readonly ticks: Size = 0,
  pub readonly outcome: Outcome? = none,
}
  // Nobody is ever outside the fence.
  claim park.is_inside_fence(@field.fox.position)
  claim every dog in @field.dogs { park.is_inside_fence(dog.body.position) }
  claim every gate in @course.gates { park.is_inside_fence(gate.center) }
  // It's an escape exactly when every gate has been passed.
  claim @gates_passed <= @course.gates.size
  claim (@outcome == :escaped) == (@gates_passed == @course.gates.size)
  // The park closes after a minute, and no sooner.
  claim @ticks < 60 * runners.ticks_per_second or @outcome is not none
  claim if @outcome == :locked_in { @ticks == 60 * runners.ticks_per_second }

pub fn Chase.new(place: Park, deal: Deal, edition: Edition = habits.latest) -> Chase {
  claim result.edition == edition and result.park == place and result.course == place.course()
  claim result.gates_passed == 0 and result.ticks == 0 and result.outcome is none
  claim every i, dog in result.field.dogs {
    dog.secret_habit() == habits.dealt(deal)[i] and dog.target == :fox
  }

  hand = habits.dealt(deal)
  dogs = Breed.all.map(breed => {
    position = corners[Int(breed)]
    Dog(breed, hand[Int(breed)], Body { position, heading: position.heading_to(fox_start) })
  })

  fox = Body { position: fox_start, heading: 0 }
  Chase { edition, park: place, course: place.course(), field: Field(fox, dogs) }
}

// The gate that the fox has to take next. Once it has escaped, that's still the last one.
pub fn Chase.exit(self) -> Gate { @course.gates[min(@gates_passed, @course.gates.size - 1)] }

// Everyone moves at once, so each dog decides from where the others were before this tick.
pub fn Chase.step(edit self, steering: Heading?) {
  // 1. The brief's own rules. That a dog has exactly one target is in the type `Dog`.

  // Each dog keeps its habit.
  claim every i, was in old @field.dogs {
    @field.dogs[i].breed == was.breed and @field.dogs[i].secret_habit() == was.secret_habit()
  }

  // A dog switches targets only when another runner crosses close in front of it.
  claim every i, was in old @field.dogs {
    @field.dogs[i].target == was.target or attention.is_crossed(was, old @field)
  }

  // A dog never exceeds its own speed or turning limit.
  claim every i, was in old @field.dogs { was.breed.can_step(was.body, @field.dogs[i].body) }

  // 2. Switching targets.

  // A dog goes after the runner that crossed, or after the closest dog if that was a brush.
  claim every i, was in old @field.dogs {
    target = @field.dogs[i].target
    if target != was.target {
      if attention.is_brushed(was, old @field) {
        (old @field).is_closest_dog(target, was)
      } else {
        attention.crosses_in_front((old @field).body(target), was.body)
      }
    }
  }

  // A good brush always turns a chaser away from the fox.
  claim every i, was in old @field.dogs {
    if old @outcome is none and was.double_take == 0 and attention.is_brushed(was, old @field) {
      @field.dogs[i].target != :fox
    }
  }

  // A dog misses no new runner that crosses, and if the fox is one of them, it goes after the fox.
  // To an outfoxed dog, only the other dogs count.
  claim every i, was in old @field.dogs {
    every runner in runners.all {
      is_new = runner != was.target and runner != :dog(was.breed)
      counts = runner != :fox or not was.is_outfoxed
      is_seen =
        was.double_take == 0 and attention.crosses_in_front((old @field).body(runner), was.body)
      if old @outcome is none and is_new and counts and is_seen {
        @field.dogs[i].target != was.target and (runner != :fox or @field.dogs[i].target == :fox)
      }
    }
  }

  // A tick neither outfoxes a dog nor undoes that, and an outfoxed dog never goes back to the fox.
  claim every i, was in old @field.dogs {
    now = @field.dogs[i]
    now.is_outfoxed == was.is_outfoxed
      and if was.is_outfoxed and was.target != :fox { now.target != :fox }
  }

  // A double take lasts for 30 ticks, counting that of the switch, and allows no other switch.
  claim every i, was in old @field.dogs {
    now = @field.dogs[i]
    if now.target != was.target {
      was.double_take == 0 and now.double_take == 29
    } else if old @outcome is none {
      now.double_take == max(Int(was.double_take) - 1, 0)
    }
  }

  // 3. Moving.

  // The dogs set off two seconds apart. Then each runs at the park's pace, or slower in a hedge.
  claim every i, was in old @field.dogs {
    if old @outcome is none { (old self).keeps_pace(was, @field.dogs[i].body) }
  }

  // While a dog keeps its target, it turns as far as it may toward where its habit aims.
  claim every i, was in old @field.dogs {
    now = @field.dogs[i]
    aim = habits.aim(was, old @field, (old self).exit().center, old @edition)
    wanted = was.body.position.heading_to(aim)
    if old @outcome is none and now.target == was.target {
      now.body.heading == turn_toward(was.body.heading, wanted, was.breed.turn_limit)
    }
  }

  // The fox turns as it's steered, and a hedge slows it too.
  claim if old @outcome is none {
    was = old @field.fox
    pace = if @course.is_in_hedge(was.position) { hedge_pace } else { 100 }
    heading = turn_toward(was.heading, steering else was.heading, runners.fox_turn_limit)
    ahead = was.position.moved(heading, runners.fox_speed * pace / 100)
    @field.fox.heading == heading and @field.fox.position == park.inside_fence(ahead)
  }

  // A crossing is judged by the way that a runner has really just moved.
  claim every runner in runners.all {
    (from, now) = ((old @field).body(runner).position, @field.body(runner))
    if old @outcome is none {
      now.travel == if now.position == from { none } else { some(from.heading_to(now.position)) }
    }
  }

  // 4. The gates and the ball.

  // A gate counts when the fox goes through it, and only if it's the next one.
  claim if old @outcome is none {
    next_gate = (old @course).gates[old @gates_passed]
    went_through = next_gate.is_passed(old @field.fox.position, @field.fox.position)
    @gates_passed == old @gates_passed + if went_through { 1 } else { 0 }
  }

  // Unless the fox has just got out, it's caught exactly when a dog can take the ball.
  claim if old @outcome is none and @outcome != :escaped {
    if @outcome is some(:caught(breed)) {
      attention.takes_ball(@field.dog(breed), @field.fox)
    } else {
      every dog in @field.dogs { not attention.takes_ball(dog, @field.fox) }
    }
  }

  // The ball is never lost to a dog that's far off, that's shown to be chasing someone else, or
  // that's in a double take. The claim above implies this only while `takes_ball` is right, so this
  // one is in the player's own terms.
  claim if old @outcome is none and @outcome is some(:caught(breed)) {
    any dog in @field.dogs {
      dog.breed == breed
        and dog.target == :fox
        and dog.double_take == 0
        and dog.body.position.is_within(24 * pixel, @field.fox.position)
    }
  }

  // 5. The tick itself.

  // The clock moves on by one tick, and the rules and the park stay as they are.
  claim if old @outcome is none { @ticks == old @ticks + 1 }
  claim @edition == old @edition and @park == old @park and identical(@course, old @course)

  // A chase that has ended never changes, so an escape is never taken back.
  claim if old @outcome is not none { identical(self, old self) }

  claim never panics

  if @outcome is not none { return }
  fox = runners.fox_stride(@field.fox, steering, @pace_at(@field.fox.position, 100))
  is_through = @exit().is_passed(@field.fox.position, fox.position)
  @field = Field(fox, @field.dogs.map(dog => @next_dog(dog)))
  if is_through { @gates_passed += 1 }
  @ticks += 1
  @outcome = ending(@field, @course.gates.size - @gates_passed, @ticks)
}

pub fn Chase.outfox(edit self, breed: Breed) {
  claim if old @outcome is not none { identical(self, old self) }

  // It outfoxes just that dog.
  claim every i, was in old @field.dogs {
    if @outcome is none {
      @field.dogs[i].is_outfoxed == (was.is_outfoxed or was.breed == breed)
    }
  }

  // It moves nobody, and changes no target or anything else.
  claim is_undisturbed(old @field, @field)
  claim @edition == old @edition and @park == old @park and identical(@course, old @course)
  claim @ticks == old @ticks and @gates_passed == old @gates_passed and @outcome == old @outcome

  if @outcome is not none { return }
  var dogs = copy @field.dogs
  dogs[Int(breed)] = @field.dog(breed).outfoxed()
  @field = Field(@field.fox, dogs)
}

pub spec fn is_undisturbed(before: Field, after: Field) -> Bool {
  after.fox == before.fox and every i, was in before.dogs {
    now = after.dogs[i]
    now.body == was.body
      and now.target == was.target
      and now.double_take == was.double_take
      and now.secret_habit() == was.secret_habit()
  }
}

spec fn Chase.keeps_pace(self, dog: Dog, next: Body) -> Bool {
  here = dog.body.position
  if @ticks < Int(dog.breed) * 2 * runners.ticks_per_second { return next.position == here }
  pace = if @course.is_in_hedge(here) { hedge_pace } else { @park.pace }
  ahead = here.moved(next.heading, dog.breed.top_speed * pace / 100)
  next.position == if park.is_inside_fence(ahead) { ahead } else { here }
}

fn Chase.next_dog(self, dog: Dog) -> Dog {
  proved require park.is_inside_fence(dog.body.position)
  claim never panics
  claim park.is_inside_fence(result.body.position) and @keeps_pace(dog, result.body)

  var next = dog
  if attention.new_target(dog, @field) is some(target) { next.switch_to(target) }
  aim = habits.aim(next, @field, @exit().center, @edition)
  pace = if @ticks >= release_tick(dog.breed) { @pace_at(dog.body.position, @park.pace) } else { 0 }
  next.run_toward(aim, pace)
  next
}

// The dogs set off one after another, so that the player can see what each of them does.
pub fn release_tick(breed: Breed) -> Int { Int(breed) * release_gap }

// A hedge slows down anyone who pushes through it.
fn Chase.pace_at(self, position: Point, in_the_open: Pace) -> Pace {
  if @course.is_in_hedge(position) { hedge_pace } else { in_the_open }
}

fn ending(field: Field, gates_left: Int, ticks: Int) -> Outcome? {
  if gates_left == 0 { return :escaped }
  for dog in field.dogs {
    if attention.takes_ball(dog, field.fox) { return :caught(dog.breed) }
  }

  if ticks >= closing_time { :locked_in } else { none }
}
