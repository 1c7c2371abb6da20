import ./chase { Chase }

fn quiz_of(habits: [Habit]) -> Quiz {
  var quiz = Quiz()
  for i, habit in habits { quiz.choose(Breed.all[i], habit) }
  quiz
}

test "a habit that's given to a second dog is taken from the first" {
  var quiz = quiz_of([:lead, :mimic, :lead, :straight])
  expect Breed.all.map(breed => quiz.guess(breed)) == [none, :mimic, :lead, :straight]
  quiz.check()
  expect not quiz.is_checked
}

test "the score counts the dogs that were named rightly" {
  // The first deal hands the habits out in their own order.
  field = Chase(:green, 0).field
  var right = quiz_of([:straight, :lead, :cut_off, :mimic])
  var wrong = quiz_of([:straight, :cut_off, :mimic, :lead])
  expect right.score(field) == 0
  right.check()
  wrong.check()
  expect right.score(field) == 4 and wrong.score(field) == 1
}

test "a guess can't be changed once the answers are out" {
  var quiz = quiz_of([:lead, :straight, :cut_off, :mimic])
  quiz.check()
  quiz.choose(:greyhound, :straight)
  expect quiz.is_checked and quiz.guess(:greyhound) == :lead
}

test "a guessed aim goes by the guess, and is the same in every deal" {
  frame = run.Run(:green, each(0..24)).frames[0]
  dash = frame.field.dog(:greyhound)
  aims = Habit.all.filter_map(habit => quiz_of([habit]).guessed_aim(dash, frame))
  expect aims.map(aim => ((aim.x + 50) / 100, (aim.y + 50) / 100))
    == [(400, 320), (640, 320), (547, 221), (196, 97)]
  expect Quiz().guessed_aim(dash, frame) is none
}
