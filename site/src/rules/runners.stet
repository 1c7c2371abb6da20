// The fox and the dogs, and the only ways in which they move.
import json { Json }
import ./geometry { Angle, Heading, Length, Point, angle_between, turn_toward }
import ./park { Pace }

// A speed is in hundredths of a pixel per tick, and a turning limit is in degrees per tick.
pub const ticks_per_second = 40

pub const fox_speed = 420
pub const fox_turn_limit = 8
pub const double_take_ticks = 30

pub table Breed | title: Str  | dog_name: Str | top_speed: Length | turn_limit: Angle {
  greyhound     | "Greyhound" | "Dash"        | 530               | 3
  dalmatian     | "Dalmatian" | "Domino"      | 490               | 4
  poodle        | "Poodle"    | "Fifi"        | 460               | 5
  corgi         | "Corgi"     | "Biscuit"     | 430               | 6
}

// Each breed is slower than the one before, and turns more tightly, as the pack's cards say.
claim every i in 1..Breed.all.size {
  (before, breed) = (Breed.all[i - 1], Breed.all[i])
  breed.top_speed < before.top_speed and breed.turn_limit > before.turn_limit
}

pub type Habit = straight | lead | cut_off | mimic
pub Habit is Json

pub type Runner = fox | dog(Breed)

pub const all: List<Runner> = [
  :fox, :dog(:greyhound), :dog(:dalmatian), :dog(:poodle), :dog(:corgi),
]

// `heading` is the way that it faces, and `travel` is the way that it has just moved, if it has.
pub data Body { position: Point, heading: Heading, travel: Heading? = none }

fn Body.stepped_to(self, position: Point, heading: Heading) -> Body {
  claim (result.travel is none) == (result.position == @position)

  travel = if position == @position { none } else { some(@position.heading_to(position)) }
  Body { position, heading, travel }
}

pub type Dog {
  pub readonly breed: Breed,
  habit: Habit,
  pub readonly body: Body,
  pub readonly target: Runner = :fox,
  // The ticks that are left of its double take, in which it can't switch again or take the ball.
  pub readonly double_take: u8 = 0,
  // A view asks `Quiz.shows_outfoxed`, and not this.
  pub readonly is_outfoxed: Bool = false,
}
  // Its one target is never itself.
  claim @target != :dog(@breed)

pub fn Dog.new(breed: Breed, habit: Habit, body: Body) -> Dog { Dog { breed, habit, body } }

// A claim in app.stet lists the only ways in which the page may reach this.
pub fn Dog.secret_habit(self) -> Habit { @habit }

pub fn Dog.outfoxed(self) -> Dog { Dog { ..self, is_outfoxed: true } }

pub fn Dog.switch_to(edit self, target: Runner) {
  proved require target != :dog(@breed)

  @target = target
  @double_take = double_take_ticks
}

pub fn Dog.run_toward(edit self, aim: Point, pace: Pace) {
  @body = @stride(aim, pace)
  if @double_take > 0 { @double_take -= 1 }
}

pub fn Breed.can_step(self, from: Body, to: Body) -> Bool {
  from.position.is_within(@top_speed, to.position)
    and angle_between(from.heading, to.heading) <= @turn_limit
}

// A habit may ask for any aim at all, since this is where the dog's limits are kept.
fn Dog.stride(self, aim: Point, pace: Pace) -> Body {
  claim @breed.can_step(@body, result)

  // It goes only where its nose points, so it can't get round the turning limit by sliding
  // sideways.
  claim result.position == @body.position
    or result.position == @body.position.moved(result.heading, @breed.top_speed * pace / 100)

  heading = turn_toward(@body.heading, @body.position.heading_to(aim), @breed.turn_limit)
  ahead = @body.position.moved(heading, @breed.top_speed * pace / 100)

  // At the fence, it stands until it has turned far enough to go on.
  @body.stepped_to(if park.is_inside_fence(ahead) { ahead } else { @body.position }, heading)
}

// The fox runs straight on unless it's steered, and slides along the fence.
pub fn fox_stride(fox: Body, steering: Heading?, pace: Pace) -> Body {
  heading = turn_toward(fox.heading, steering else fox.heading, fox_turn_limit)
  fox.stepped_to(park.inside_fence(fox.position.moved(heading, fox_speed * pace / 100)), heading)
}

// Where everyone is at one moment. There's one dog of each breed, in the breeds' order.
pub type Field { pub readonly fox: Body, pub readonly dogs: List<Dog> }
  claim is_pack(@dogs)

pub fn Field.new(fox: Body, take dogs: List<Dog>) -> Field {
  proved require is_pack(dogs)

  Field { fox, dogs }
}

pub spec fn is_pack(dogs: [Dog]) -> Bool {
  dogs.size == 4 and every i, dog in dogs { Int(dog.breed) == i }
}

pub fn Field.dog(self, breed: Breed) -> Dog { @dogs[Int(breed)] }

pub fn Field.body(self, runner: Runner) -> Body {
  match runner {
    :fox => @fox
    :dog(breed) => @dog(breed).body
  }
}

pub fn Field.closest_dog(self, dog: Dog) -> Breed {
  claim @is_closest_dog(:dog(result), dog)

  others = Breed.all.filter(breed => breed != dog.breed)
  others.min_by(breed => @gap(dog, :dog(breed))) else panic("there are always three other dogs")
}

pub spec fn Field.is_closest_dog(self, runner: Runner, dog: Dog) -> Bool {
  here = dog.body.position
  runner is :dog(breed) and breed != dog.breed and every other in @dogs {
    other.breed == dog.breed
      or here.squared_distance(@dog(breed).body.position)
        <= here.squared_distance(other.body.position)
  }
}

pub fn Field.closest_runner(self, dog: Dog) -> Runner {
  claim result != :dog(dog.breed)
  claim every runner in all {
    runner == :dog(dog.breed) or @gap(dog, result) <= @gap(dog, runner)
  }

  other = Runner.dog(@closest_dog(dog))
  if @gap(dog, :fox) <= @gap(dog, other) { :fox } else { other }
}

fn Field.gap(self, dog: Dog, runner: Runner) -> Int {
  dog.body.position.squared_distance(@body(runner).position)
}
