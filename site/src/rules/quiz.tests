import ./chase { Chase }

fn quiz_of(habits: [Habit]) -> Quiz {
  var quiz = Quiz()
  for i, habit in habits { quiz.choose(Breed.all[i], habit) }
  quiz
}

test "a habit that's given to a second dog is taken from the first" {
  var quiz = quiz_of([:lead, :mimic, :lead, :straight])
  expect Breed.all.map(breed => quiz.guess(breed)) == [none, :mimic, :lead, :straight]
  quiz.check()
  expect not quiz.is_checked
}

test "the score counts the dogs that were named rightly" {
  // The first deal hands the habits out in their own order.
  field = Chase(:green, 0).field
  var right = quiz_of([:straight, :lead, :cut_off, :mimic])
  var wrong = quiz_of([:straight, :cut_off, :mimic, :lead])
  expect right.score(field) == 0
  right.check()
  wrong.check()
  expect right.score(field) == 4 and wrong.score(field) == 1
}

test "a guess can't be changed once the answers are out" {
  var quiz = quiz_of([:lead, :straight, :cut_off, :mimic])
  quiz.check()
  quiz.choose(:greyhound, :straight)
  expect quiz.is_checked and quiz.guess(:greyhound) == :lead
}
