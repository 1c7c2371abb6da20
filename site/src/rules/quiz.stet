// Naming the habits after an escape.
import ./runners { Breed, Field, Habit }

// There's a guess for each breed, in the breeds' order.
pub type Quiz { guesses: List<Habit?>, pub readonly is_checked: Bool = false }
  claim @guesses.size == 4
  // No habit is ever named for two dogs.
  claim every i, a in @guesses {
    every j, b in @guesses { i == j or a is none or a != b }
  }
  // The answers stay hidden until every dog has a guess.
  claim if @is_checked {
    every guess in @guesses { guess is not none }
  }

pub fn Quiz.new() -> Quiz { Quiz { guesses: [none, none, none, none] } }

pub fn Quiz.guess(self, breed: Breed) -> Habit? { @guesses[Int(breed)] }

// Gives a habit to a dog, and takes it from any other dog that had it.
pub fn Quiz.choose(edit self, breed: Breed, habit: Habit) {
  claim if old @is_checked { identical(self, old self) } else { @guess(breed) == habit }

  if @is_checked { return }
  @guesses = @guesses.map(guess => if guess == habit { none } else { guess })
  @guesses[Int(breed)] = habit
}

pub fn Quiz.is_complete(self) -> Bool { @guesses.all(guess => guess is not none) }

pub fn Quiz.check(edit self) {
  if @is_complete() { @is_checked = true }
}

pub fn Quiz.score(self, field: Field) -> Int {
  field.dogs.count(dog => @guess(dog.breed) == dog.habit)
}
