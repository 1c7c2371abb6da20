// Naming the habits after an escape.
import ./geometry { Point }
import ./habits
import ./run { Frame }
import ./runners { Breed, Dog, Field, Habit }

// There's a guess for each breed, in the breeds' order.
pub type Quiz { guesses: List<Habit?>, pub readonly is_checked: Bool = false }
  claim @guesses.size == 4
  // No habit is ever named for two dogs.
  claim every i, a in @guesses {
    every j, b in @guesses { i == j or a is none or a != b }
  }
  // The answers stay hidden until every dog has a guess.
  claim if @is_checked {
    every guess in @guesses { guess is not none }
  }
  // Nothing changes once the answers are out.
  claim every method {
    if old @is_checked { identical(self, old self) }
  }

pub fn Quiz.new() -> Quiz {
  claim not result.is_checked and every guess in result.guesses { guess is none }

  Quiz { guesses: [none, none, none, none] }
}

pub fn Quiz.guess(self, breed: Breed) -> Habit? { @guesses[Int(breed)] }

// Gives a habit to a dog, and takes it from any other dog that had it.
pub fn Quiz.choose(edit self, breed: Breed, habit: Habit) {
  claim if old @is_checked { identical(self, old self) } else { @guess(breed) == habit }
  claim @is_checked == old @is_checked
  claim every i, was in old @guesses { i == Int(breed) or was == habit or @guesses[i] == was }

  if @is_checked { return }
  @guesses = @guesses.map(guess => if guess == habit { none } else { guess })
  @guesses[Int(breed)] = habit
}

pub fn Quiz.is_complete(self) -> Bool { @guesses.all(guess => guess is not none) }

pub fn Quiz.check(edit self) {
  claim @guesses == old @guesses
  claim @is_checked == every guess in @guesses { guess is not none }

  if @is_complete() { @is_checked = true }
}

// The page learns a dog's habit only from this, and where it aims only from `Quiz.aim`.
pub fn Quiz.answer(self, dog: Dog) -> Habit? {
  claim if @is_checked { result == dog.secret_habit() } else { result is none }

  if @is_checked { dog.secret_habit() } else { none }
}

pub fn Quiz.aim(self, dog: Dog, frame: Frame) -> Point? {
  claim (result is not none) == @is_checked

  if @is_checked { habits.aim(dog, frame.field, frame.exit, frame.edition) } else { none }
}

// Where a dog would aim if its guess were true. It's for as long as the true aim is secret.
pub fn Quiz.guessed_aim(self, dog: Dog, frame: Frame) -> Point? {
  claim never uses Dog.secret_habit

  if @is_checked { return none }
  habits.aim_by(try @guess(dog.breed), dog, frame.field, frame.exit, frame.edition)
}

pub fn Quiz.score(self, field: Field) -> Int {
  spec right = field.dogs.count(dog => @guess(dog.breed) == dog.secret_habit())
  claim result == if @is_checked { right } else { 0 }

  field.dogs.count(dog => @answer(dog) is some(habit) and @guess(dog.breed) == habit)
}
