import ./chase { Chase }
import ./links

fn quiz_of(habits: [Habit]) -> Quiz {
  var quiz = Quiz()
  for i, habit in habits { quiz.choose(Breed.all[i], habit) }
  quiz
}

test "a habit that's given to a second dog is taken from the first" {
  var quiz = quiz_of([:lead, :mimic, :lead, :straight])
  expect Breed.all.map(breed => quiz.guess(breed)) == [none, :mimic, :lead, :straight]
  quiz.check()
  expect not quiz.is_checked
}

test "the score counts the dogs that were named rightly" {
  // The first deal hands the habits out in their own order.
  field = Chase(:green, 0).field
  var right = quiz_of([:straight, :lead, :cut_off, :mimic])
  var wrong = quiz_of([:straight, :cut_off, :mimic, :lead])
  expect right.score(field) == 0
  right.check()
  wrong.check()
  expect right.score(field) == 4 and wrong.score(field) == 1
}

test "a guess can't be changed once the answers are out" {
  var quiz = quiz_of([:lead, :straight, :cut_off, :mimic])
  quiz.check()
  quiz.choose(:greyhound, :straight)
  expect quiz.is_checked and quiz.guess(:greyhound) == :lead
}

test "a guessed aim goes by the guess, and is the same in every deal" {
  frame = Run(:green, each(0..24)).frames[0]
  dash = frame.field.dog(:greyhound)
  aims = Habit.all.filter_map(habit => quiz_of([habit]).guessed_aim(dash, frame))
  expect aims.map(aim => ((aim.x + 50) / 100, (aim.y + 50) / 100))
    == [(400, 320), (640, 320), (547, 221), (196, 97)]
  expect Quiz().guessed_aim(dash, frame) is none
}

fn guesses_in(quiz: Quiz) -> List<Habit?> { Breed.all.map(breed => quiz.guess(breed)) }

fn outfoxed_in(run: Run) -> List<Breed> {
  run.chase.field.dogs.filter(dog => dog.is_outfoxed).map(dog => dog.breed)
}

test "a right call outfoxes its dog, in this try and the next, and fixes its habit" {
  var quiz = quiz_of([:straight, :lead]), run = Run(:green, 0)
  quiz.call(:greyhound, edit run)
  quiz.choose(:greyhound, :lead)
  quiz.choose(:poodle, :straight)
  expect guesses_in(quiz) == [:straight, :lead, none, none]
  expect outfoxed_in(run) == [:greyhound] and outfoxed_in(quiz.another_try(run)) == [:greyhound]
}

test "a wrong call rules out one habit for one dog, which can't be called again" {
  var quiz = quiz_of([:straight, :mimic]), run = Run(:green, 0)
  quiz.call(:dalmatian, edit run)
  expect guesses_in(quiz) == [:straight, none, none, none]
  quiz.choose(:corgi, :mimic)
  quiz.choose(:dalmatian, :lead)
  quiz.choose(:dalmatian, :mimic)
  expect guesses_in(quiz) == [:straight, :lead, none, :mimic]
  quiz.call(:dalmatian, edit run)
  expect quiz.call_of(:dalmatian) == Call { habit: :mimic, is_right: false }
  expect run == Run(:green, 0) and quiz.another_try(run) == run
}

test "there's no call without a guess, or after an escape" {
  var quiz = quiz_of([:mimic]), start = Run(:common, 3), escape = links.sample()
  quiz.call(:poodle, edit start)
  quiz.call(:greyhound, edit escape)
  expect quiz == quiz_of([:mimic])
}

test "whatever has been guessed and called, all four can still be named rightly" (
  deal: habits.Deal,
  moves: List<(Breed, Habit, Bool)>,
) {
  var quiz = Quiz(), run = Run(:green, deal)
  for (breed, habit, is_called) in moves {
    quiz.choose(breed, habit)
    if is_called { quiz.call(breed, edit run) }
  }

  for i, habit in habits.dealt(deal) { quiz.choose(Breed.all[i], habit) }
  quiz.check()
  expect quiz.score(run.chase.field) == 4
}

test "a habit is known from a right call or the check, and never from a guess" {
  var quiz = quiz_of([:straight, :mimic, :cut_off, :lead]), run = Run(:green, 0)
  quiz.call(:greyhound, edit run)
  quiz.call(:dalmatian, edit run)
  expect Breed.all.map(breed => quiz.known_habit(breed, run)) == [:straight, none, none, none]
  quiz.choose(:dalmatian, :cut_off)
  quiz.choose(:poodle, :mimic)
  quiz.check()
  expect Breed.all.map(breed => quiz.known_habit(breed, run))
    == [:straight, :lead, :cut_off, :mimic]
}
