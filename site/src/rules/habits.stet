// The four ways to chase. A habit only chooses a point to aim for, and doesn't move its dog.
import ./geometry { Point, pixel }
import ./park
import ./runners { Breed, Dog, Field, Habit }

const longest_lead = 240 * pixel

// Within this range of its target, a dog that cuts off turns back to close in. Otherwise a dog that
// chased it would only follow it from gate to gate, and the two would never spiral.
const closing_range = 170 * pixel

// A copycat goes mostly where its neighbor does, and leans a little toward its own target.
const copied_length = 90 * pixel
const lean_length = 45 * pixel

// An aim that could be beyond the fence is kept this many pixels inside it, so that a dog at the
// fence always turns away.
const fence_clearance = 20

// A link is played again to draw its curves, so it has to go by the rules that it was made with.
// In the first edition, even the dog that runs straight kept its aim off the fence.
pub type Edition = first | second

// Every new round goes by this one.
pub const latest = Edition.second

pub fn aim(dog: Dog, field: Field, exit: Point, edition: Edition) -> Point {
  // The dog that runs straight aims at its target itself, wherever in the park that is.
  claim if dog.secret_habit() == :straight and edition != :first {
    result == field.body(dog.target).position
  }

  aim_by(dog.secret_habit(), dog, field, exit, edition)
}

// Where a dog would aim if it had this habit.
pub fn aim_by(habit: Habit, dog: Dog, field: Field, exit: Point, edition: Edition) -> Point {
  here = dog.body.position
  target = field.body(dog.target)
  gap = here.distance(target.position)
  wanted = match habit {
    :straight if edition == :first => target.position
    :straight => return target.position
    :lead => target.position.moved(target.heading, min(gap * 4 / 5, longest_lead))
    :cut_off => {
      cut = min(target.position.distance(exit) * 2 / 3, gap * gap / closing_range)
      target.position.moved(target.position.heading_to(exit), cut)
    }
    :mimic => {
      copied = here.moved(field.body(field.closest_runner(dog)).heading, copied_length)
      copied.moved(here.heading_to(target.position), lean_length)
    }
  }

  park.inside_fence(wanted, clearance: fence_clearance)
}

// There are 24 ways to deal four habits to four dogs.
pub const deal_count = 24

pub type Deal = Int where 0 <= it < deal_count

// Each breed in turn draws one of the habits that are left.
pub fn dealt(deal: Deal) -> List<Habit> {
  claim result.size == 4 and every habit: Habit { result.has(habit) }

  var left = Habit.all.map(habit => habit), hand = List<Habit>(), rest: Int = deal
  for _ in Breed.all {
    choices = left.size
    hand.push(left.remove(rest % choices))
    rest /= choices
  }

  hand
}
