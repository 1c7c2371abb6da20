// What the player says about a deal: their guesses, their calls, and the check after an escape.
import json { Json }
import ./chase
import ./geometry { Point }
import ./habits { Deal }
import ./run { Frame, Run }
import ./runners { Breed, Dog, Field, Habit }

// A guess that the player has committed to, and all that they were told about it.
pub data Call { habit: Habit, is_right: Bool }
pub Call is Json

// There's room for a guess and a call for each breed, in the breeds' order.
pub type Quiz {
  guesses: List<Habit?>,
  pub readonly calls: List<Call?>,
  pub readonly is_checked: Bool = false,
}
  claim @guesses.size == 4 and @calls.size == 4
  // No habit is ever named for two dogs.
  claim every i, a in @guesses {
    every j, b in @guesses { i == j or a is none or a != b }
  }
  // A right call stays its dog's guess, and a wrong one is never that again.
  claim every i, made in @calls {
    if made is some(call) { (@guesses[i] == call.habit) == call.is_right }
  }
  // No call is taken back, or made twice.
  claim every method {
    every i, was in old @calls { was is none or @calls[i] == was }
  }
  claim every method except [call] { @calls == old @calls }
  // The answers stay hidden until every dog has a guess.
  claim if @is_checked {
    every guess in @guesses { guess is not none }
  }
  // Nothing changes once the answers are out.
  claim every method {
    if old @is_checked { identical(self, old self) }
  }

pub fn Quiz.new() -> Quiz {
  claim not result.is_checked and every guess in result.guesses { guess is none }
  claim every call in result.calls { call is none }

  Quiz { guesses: [none, none, none, none], calls: [none, none, none, none] }
}

pub fn Quiz.guess(self, breed: Breed) -> Habit? { @guesses[Int(breed)] }

pub fn Quiz.call_of(self, breed: Breed) -> Call? { @calls[Int(breed)] }

pub fn Quiz.has_outfoxed(self, breed: Breed) -> Bool {
  @call_of(breed) is some(call) and call.is_right
}

// The quiz has to agree, since a link mustn't show whom its player outfoxed. So has the dog, since
// a replay has moments from before the call, and a call after a loss counts from the next try.
pub fn Quiz.shows_outfoxed(self, dog: Dog) -> Bool { @has_outfoxed(dog.breed) and dog.is_outfoxed }

// Whether the player has been told a dog's habit, by the check or by a right call.
fn Quiz.knows_habit(self, breed: Breed) -> Bool { @is_checked or @has_outfoxed(breed) }

pub fn Quiz.has_wrong_call(self) -> Bool {
  @calls.any(made => made is some(call) and not call.is_right)
}

pub fn Quiz.can_choose(self, breed: Breed, habit: Habit) -> Bool {
  spec is_ruled_out = @call_of(breed) is some(call) and (call.is_right or call.habit == habit)
  spec is_taken = any made in @calls {
    made is some(call) and call.is_right and call.habit == habit
  }

  claim result == not (@is_checked or is_ruled_out or is_taken)

  not @is_checked
    and not @has_outfoxed(breed)
    and @call_of(breed) != Call { habit, is_right: false }
    and not @calls.has(Call { habit, is_right: true })
}

// Gives a habit to a dog, and takes it from any other dog that had it.
pub fn Quiz.choose(edit self, breed: Breed, habit: Habit) {
  claim if old @can_choose(breed, habit) {
    @guess(breed) == habit
  } else {
    identical(self, old self)
  }

  claim @is_checked == old @is_checked
  claim every i, was in old @guesses { i == Int(breed) or was == habit or @guesses[i] == was }

  if not @can_choose(breed, habit) { return }
  @guesses = @guesses.map(guess => if guess == habit { none } else { guess })
  @guesses[Int(breed)] = habit
}

// Commits a dog's guess.
pub fn Quiz.call(edit self, breed: Breed, edit run: Run) {
  spec is_allowed =
    old @call_of(breed) is none and not old @is_checked and old run.chase.outcome != :escaped

  // A call is judged truly, and one that isn't allowed changes nothing.
  claim if is_allowed and old @guess(breed) is some(habit) {
    @call_of(breed) == Call { habit, is_right: habit == habits.dealt(old run.deal)[Int(breed)] }
  } else {
    identical(self, old self) and identical(run, old run)
  }

  claim if (old self).is_judged_by(old run.deal) { @is_judged_by(run.deal) }

  // It tells nothing more, since it fills in no guess and leaves the other dogs alone.
  claim @guess(breed) is none or @guess(breed) == old @guess(breed)
  claim every i in 0..4 {
    i == Int(breed) or (@guesses[i] == (old @guesses)[i] and @calls[i] == (old @calls)[i])
  }

  claim @is_checked == old @is_checked

  // A right call outfoxes its dog, and no call moves anyone or changes a target.
  claim if run.chase.outcome is none and (old self).agrees_with(old run) { @agrees_with(run) }
  claim chase.is_undisturbed(old run.chase.field, run.chase.field)
  claim if not @has_outfoxed(breed) { identical(run, old run) }

  if @call_of(breed) is not none or @is_checked or run.chase.outcome == :escaped { return }
  habit = @guess(breed) else return
  is_right = habit == run.chase.field.dog(breed).secret_habit()
  @calls[Int(breed)] = Call { habit, is_right }
  if is_right { run.outfox(breed) } else { @guesses[Int(breed)] = none }
}

// Each call so far is marked right just if it's true of this deal.
pub spec fn Quiz.is_judged_by(self, deal: Deal) -> Bool {
  every i, made in @calls {
    if made is some(call) { call.is_right == (call.habit == habits.dealt(deal)[i]) }
  }
}

// The dogs that are outfoxed in a chase are just those that have been called rightly.
pub spec fn Quiz.agrees_with(self, run: Run) -> Bool {
  every dog in run.chase.field.dogs { dog.is_outfoxed == @has_outfoxed(dog.breed) }
}

pub fn Quiz.another_try(self, last: Run) -> Run {
  claim result.deal == last.deal and result.chase.park == last.chase.park
  claim result.chase.ticks == 0 and every dog in result.chase.field.dogs { dog.target == :fox }
  claim @agrees_with(result)

  var run = Run(last.chase.park, last.deal)
  for at, breed in Breed.all {
    invariant run.chase.outcome is none
    invariant every i, dog in run.chase.field.dogs {
      dog.is_outfoxed == (i < at and @has_outfoxed(dog.breed))
    }

    if @has_outfoxed(breed) { run.outfox(breed) }
  }

  run
}

pub fn Quiz.is_complete(self) -> Bool { @guesses.all(guess => guess is not none) }

pub fn Quiz.check(edit self) {
  claim @guesses == old @guesses
  claim @is_checked == every guess in @guesses { guess is not none }

  if @is_complete() { @is_checked = true }
}

// Apart from a right call, the page learns a dog's habit only from this,
// and where it aims only from `Quiz.aim`.
pub fn Quiz.answer(self, dog: Dog) -> Habit? {
  claim if @is_checked { result == dog.secret_habit() } else { result is none }

  if @is_checked { dog.secret_habit() } else { none }
}

pub fn Quiz.aim(self, dog: Dog, frame: Frame) -> Point? {
  claim (result is not none) == (@is_checked or @has_outfoxed(dog.breed))

  if not @knows_habit(dog.breed) { return none }
  habits.aim(dog, frame.field, frame.exit, frame.edition)
}

pub fn Quiz.known_habit(self, breed: Breed, run: Run) -> Habit? {
  claim (result is not none) == (@is_checked or @has_outfoxed(breed))

  // It's never a habit that the dog doesn't have.
  claim if result is some(habit) and (@is_checked or @is_judged_by(run.deal)) {
    habit == habits.dealt(run.deal)[Int(breed)]
  }

  if not @knows_habit(breed) { return none }

  // Before the check, that was by a right call, which stays its dog's guess.
  if @is_checked { @answer(run.chase.field.dog(breed)) } else { @guess(breed) }
}

// Where a dog would aim if its guess were true. It's for as long as the true aim is secret.
pub fn Quiz.guessed_aim(self, dog: Dog, frame: Frame) -> Point? {
  claim never uses Dog.secret_habit

  if @knows_habit(dog.breed) { return none }
  habits.aim_by(try @guess(dog.breed), dog, frame.field, frame.exit, frame.edition)
}

pub fn Quiz.score(self, field: Field) -> Int {
  spec right = field.dogs.count(dog => @guess(dog.breed) == dog.secret_habit())
  claim result == if @is_checked { right } else { 0 }

  field.dogs.count(dog => @answer(dog) is some(habit) and @guess(dog.breed) == habit)
}
