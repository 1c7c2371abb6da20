import ./links

fn earned(run: Run, quiz: Quiz) -> List<Rosette> {
  Rosette.all.filter(rosette => rosette.is_earned(run, quiz))
}

test "a spiral earns its rosette only with an escape" {
  var run = Run(:common, 3, edition: :first)
  for frame in links.sample().frames[1..700] { run.step(frame.field.fox.heading) }
  expect run.has_spiraled() and earned(run, Quiz()) == []
  expect earned(links.sample(), Quiz()) == [:escape, :spiral]
}

test "right guesses earn nothing until they're checked, so a rosette can't give them away" {
  run = links.sample()
  var quiz = Quiz()
  for dog in run.chase.field.dogs { quiz.choose(dog.breed, dog.habit) }
  expect not earned(run, quiz).has(:insight)
  quiz.check()
  expect earned(run, quiz).has(:insight)
}

test "a rosette belongs to its park, and is kept once" {
  var cabinet = Cabinet()
  for _ in 0..2 { cabinet.add(:green, :escape) }
  expect cabinet.prizes.size == 1 and cabinet.next_park() == :blossom
  expect not cabinet.has(:green, :spiral)
}

test "the next park is the first with no escape, and the first of all once there are none left" {
  var cabinet = Cabinet()
  cabinet.add(:green, :spiral)
  cabinet.add(:common, :escape)
  var offered: List<Park> = [cabinet.next_park()]
  for place in [Park.green, :blossom, :frost, :moon] {
    cabinet.add(place, :escape)
    offered.push(cabinet.next_park())
  }

  expect offered == [:green, :blossom, :frost, :moon, :green]
}

test "a wrong call loses Insight and nothing else, and a right one loses nothing" {
  escape = links.sample()
  var quiz = Quiz(), first_try = Run(:common, 3)
  is_right = each(true, false)
  quiz.choose(:greyhound, if is_right { :mimic } else { :lead })
  quiz.call(:greyhound, edit first_try)
  for dog in escape.chase.field.dogs { quiz.choose(dog.breed, dog.habit) }
  quiz.check()
  expect quiz.score(escape.chase.field) == 4
  expect earned(escape, quiz) == Rosette.all[..if is_right { 3 } else { 2 }]
}
