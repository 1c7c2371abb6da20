import test_tabs { becomes_true, css, open_tab, wait }
import ./helpers {
  drawn, guesses, muted_tab, pause_and_study, points, running_tab, steer, watch_deal,
}
import ./rules/runners { Body }
import ./rules/helpers as fields { body_at, field_with }
import ./layout

with test_tabs, layout.Layout = helpers.Unmeasured {}

test "nothing moves until the countdown is over" {
  tab = open_tab("/")
  wait(2s)
  tab.press("enter")
  expect tab.texts(css(".countdown")) == ["3"]
  wait(1400ms)
  expect tab.texts(css(".countdown")) == ["1"] and drawn(tab, ".fox").position.x == 40_000
  wait(1200ms)

  // The fox runs 168 pixels a second.
  expect 57_000 < drawn(tab, ".fox").position.x < 58_500
  expect tab.texts(css(".clock")) == ["Closes in 59 s"]
}

test "a pause stops everyone, and a key that was held isn't stuck afterward" {
  tab = running_tab()
  tab.key_down("down")
  wait(200ms)
  tab.press("p")
  (fox, dog) = (drawn(tab, ".fox"), drawn(tab, ".dog.greyhound"))
  wait(5s)
  expect (drawn(tab, ".fox"), drawn(tab, ".dog.greyhound")) == (fox, dog)
  tab.click("Keep running")
  wait(2s)

  // It turned for eight ticks before the pause, and a stuck key would have taken it on to 90.
  expect drawn(tab, ".fox").heading == 64
  expect drawn(tab, ".fox").position != fox.position
}

test "leaving the tab pauses the chase" {
  tab = running_tab()
  tab.hide()
  tab.show()
  expect tab.is_visible("Paused")
}

test "time slows down while a chaser is close" {
  tab = running_tab()
  tab.key_down("left")
  wait(500ms)
  tab.key_up("left")
  for _ in 0..100 {
    (fox, dog) = (drawn(tab, ".fox").position, drawn(tab, ".dog.greyhound").position)
    if fox.is_within(7000, dog) { break }
    steer(tab, fox.heading_to(dog))
  }

  // The fox is in a hedge by now, so this times the dog, which would usually cover 14.4 pixels.
  before = drawn(tab, ".dog.greyhound").position
  wait(100ms)
  expect 780 < drawn(tab, ".dog.greyhound").position.distance(before) < 900
}

test "only a dog that's close, and after the fox, slows time down" {
  // The greyhound is at (300, 300).
  near = field_with(body_at(405, 300, 0))
  expect wanted_rate(near) == 0.55
  expect wanted_rate(field_with(body_at(406, 300, 0))) == 1.0

  var dogs = copy near.dogs
  dogs[0].switch_to(:dog(:corgi))
  expect wanted_rate(Field(near.fox, dogs)) == 1.0
}

test "a stall between two frames moves the chase on by only a tenth of a second" {
  tab = muted_tab()
  tab.set_frame_rate(1)
  tab.click("Run!")
  var ticks = List<Int>()
  for _ in 0..12 {
    wait(1s)
    ticks.push(points(tab, ".fox-trail .trail").size - 1)
  }

  expect ticks[2..].all(tick => tick > 0)
  for i in 3..ticks.size { expect ticks[i] - ticks[i - 1] == 4 }
}

test "a fox that runs into a dog's jaws loses the ball, and trying again brings the same chase" {
  set_time_limit(120s)
  tab = running_tab()
  var endings = List<List<Body>>()
  for _ in 0..3 {
    expect becomes_true(30s, () => tab.is_visible("Try again"))
    expect tab.has_text(css(".notice h2"), "got the ball back")
    endings.push(Breed.all.map(breed => drawn(tab, ".dog.{breed.name}")))
    tab.click("Try again")
    expect tab.texts(css(".clock")) == ["Closes in 60 s"]
  }

  expect endings[0] == endings[1] == endings[2]
}

test "trying again stays in the same park" {
  set_time_limit(120s)
  tab = muted_tab()
  tab.set_frame_rate(10)
  tab.click("Moonlight Heath, 0 rosettes")
  tab.click("Run!")
  expect becomes_true(120s, () => tab.is_visible("Try again"))
  tab.click("Try again")
  expect tab.texts(css("#play .bar h2")) == ["Moonlight Heath"]
}

test "trying again keeps the guesses, and a new deal or a reload doesn't" {
  tab = helpers.running_tab()
  wait(2s)
  pause_and_study(tab)
  tab.click("Fifi: Copies")
  expect tab.stored(:session, "escape") is none
  tab.click("Try again")
  expect tab.texts(css(".clock")) == ["Closes in 60 s"]
  pause_and_study(tab)
  expect guesses(tab) == ["", "", "Copies", ""]

  if each(true, false) { tab.reload() } else { tab.click("Puppy Green, 0 rosettes") }
  expect not tab.is_visible("Study the tracks")
  tab.click("Run!")
  pause_and_study(tab)
  expect guesses(tab) == ["", "", "", ""]
}

test "choosing a park in the middle of a countdown or a chase stops it" {
  tab = open_tab("/")
  tab.click("Run!")
  wait(each(700ms, 2s))
  tab.click("Moonlight Heath, 0 rosettes")
  wait(3s)
  expect tab.is_visible("Run!") and drawn(tab, ".fox").position.x == 40_000
  expect tab.texts(css(".gates")) == ["Gates 0 of 8"]
}

test "a page that's opened again has a new deal" {
  tab = muted_tab()
  var deals = Set<Int>()
  for _ in 0..6 {
    deals.add(watch_deal(tab))
    tab.reload()
  }

  expect deals.size > 2
}

test "new rounds bring every deal, and the page says the same things whichever it is" {
  set_time_limit(180s)
  tab = muted_tab()
  var deals = Set<Int>(), screens = Set<List<Text>>()
  for _ in 0..400 {
    if deals.size == 24 { break }
    tab.click("Puppy Green, 0 rosettes")
    ready = tab.screen()
    deals.add(watch_deal(tab))
    running = tab.screen()
    tab.click("Pause")
    screens.add([ready, running, tab.screen()])
  }

  expect deals.size == 24
  expect screens.size == 1
}
