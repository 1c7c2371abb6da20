import test_tabs { BrowserTab, becomes_true, css, open_tab, wait }
import ./helpers {
  check_answers, deduce_habits, drawn, muted_tab, played_escape_tab, points, running_tab, steer,
  watch_deal,
}
import ./rules/chase { Outcome }
import ./rules/park
import ./rules/players { across }
import ./rules/run { Run }
import ./rules/runners { Body, Breed }

with test_tabs, layout.Layout = helpers.Unmeasured {}

test "the first park shows its gates in order, and four dogs that are after the fox" {
  tab = open_tab("/")
  expect tab.texts(css(".gate")) == ["1", "2", "3", "4", "Out"]
  expect tab.texts(css(".gate.next")) == ["1"]
  expect tab.count(css(".dog.after-fox")) == 4
}

test "nothing moves until the countdown is over" {
  tab = open_tab("/")
  wait(2s)
  tab.press("enter")
  expect tab.texts(css(".countdown")) == ["3"]
  wait(1400ms)
  expect tab.texts(css(".countdown")) == ["1"] and drawn(tab, ".fox").position.x == 40_000
  wait(1200ms)

  // The fox runs 168 pixels a second.
  expect 57_000 < drawn(tab, ".fox").position.x < 58_500
  expect tab.texts(css(".clock")) == ["Closes in 59 s"]
}

test "the keys steer, and the fox runs straight on when they're let go" {
  tab = running_tab()
  tab.key_down("up")
  wait(400ms)
  expect drawn(tab, ".fox").heading == 270
  tab.key_down("d")
  wait(300ms)
  tab.key_up("up")
  tab.key_up("d")
  wait(300ms)
  expect drawn(tab, ".fox").heading == 315
}

test "the fox runs to the pointer, and the gate that it passes is counted" {
  tab = running_tab()
  tab.point_at(css("svg.lawn"), 680.0, 120.0)
  expect tab.texts(css(".gates")) == ["Gates 0 of 5"]
  wait(2s)
  expect tab.texts(css(".gates")) == ["Gates 1 of 5"]
  expect tab.texts(css(".gate.passed")) == ["1"] and tab.texts(css(".gate.next")) == ["2"]
}

test "a pause stops everyone, and a key that was held isn't stuck afterward" {
  tab = running_tab()
  tab.key_down("down")
  wait(200ms)
  tab.press("p")
  (fox, dog) = (drawn(tab, ".fox"), drawn(tab, ".dog.greyhound"))
  wait(5s)
  expect (drawn(tab, ".fox"), drawn(tab, ".dog.greyhound")) == (fox, dog)
  tab.click("Keep running")
  wait(2s)

  // It turned for eight ticks before the pause, and a stuck key would have taken it on to 90.
  expect drawn(tab, ".fox").heading == 64
  expect drawn(tab, ".fox").position != fox.position
}

test "leaving the tab pauses the chase" {
  tab = running_tab()
  tab.hide()
  tab.show()
  expect tab.is_visible("Paused")
}

test "a fox that runs into a dog's jaws loses the ball, and trying again brings the same chase" {
  set_time_limit(120s)
  tab = running_tab()
  var endings = List<List<Body>>()
  for _ in 0..3 {
    expect becomes_true(30s, () => tab.is_visible("Try again"))
    expect tab.has_text(css(".notice h2"), "got the ball back")
    endings.push(Breed.all.map(breed => drawn(tab, ".dog.{breed.name}")))
    tab.click("Try again")
    expect tab.texts(css(".clock")) == ["Closes in 60 s"]
  }

  expect endings[0] == endings[1] == endings[2]
}

// The greyhound comes from the top left, and the fox swerves across it.
fn brush_greyhound(tab: BrowserTab) {
  for _ in 0..200 {
    if tab.count(css(".dog.greyhound.after-fox")) == 0 { return }
    (fox, dog) = (drawn(tab, ".fox"), drawn(tab, ".dog.greyhound"))
    nose = dog.position.moved(dog.heading, 5000)
    is_close = fox.position.is_within(9000, dog.position)
    steer(tab, if is_close { across(fox, dog) } else { fox.position.heading_to(nose) })
  }
}

test "a brush is called out, and the dog's card and tether show whom it's chasing now" {
  tab = running_tab()
  expect tab.texts(css(".chasing")) == List.filled(4, "Chasing you")
  brush_greyhound(tab)
  expect tab.texts(css(".greyhound .chasing")) == ["Chasing Biscuit"]
  expect tab.texts(css(".callout")) == ["Brush!"]
  expect tab.count(css(".double-take")) == 1 and tab.count(css(".greyhound .double-take")) == 1
  ends = [".dog.greyhound", ".dog.corgi"].map(dog => drawn(tab, dog).position)
  expect points(tab, ".greyhound .tether") == ends
}

test "a trail runs from where its runner started to where it is" {
  tab = running_tab()
  wait(1s)
  trail = points(tab, ".greyhound .trail")
  expect trail[0] == helpers.point_of(70.0, 70.0)
  expect trail[trail.size - 1].is_within(530, drawn(tab, ".dog.greyhound").position)
}

test "the arrow beside the fox points to the next gate" {
  // The gate is 220 pixels east of the fox, and 150 north.
  expect drawn(open_tab("/"), ".compass").heading == 326
}

test "choosing a park in the middle of a countdown or a chase stops it" {
  tab = open_tab("/")
  tab.click("Run!")
  wait(each(700ms, 2s))
  tab.click("Moonlight Heath, 0 rosettes")
  wait(3s)
  expect tab.is_visible("Run!") and drawn(tab, ".fox").position.x == 40_000
  expect tab.texts(css(".gates")) == ["Gates 0 of 8"]
}

test "the sound stays off once it's muted" {
  tab = open_tab("/")
  expect tab.attribute("Mute", "aria-pressed") == "false"
  tab.press("m")
  tab.reload()
  expect tab.attribute("Mute", "aria-pressed") == "true"
}

test "a chase with the sound on plays through a gate and on to its end" {
  set_time_limit(120s)
  tab = running_tab()
  tab.press("m")
  tab.point_at(css("svg.lawn"), 680.0, 120.0)
  wait(2s)
  tab.press("right")
  wait(12s)
  expect tab.texts(css(".gates")) == ["Gates 1 of 5"] and tab.is_visible("Try again")
}

test "on an upright phone the park is turned, and the fox still goes where it's told" {
  set_time_limit(120s)
  tab = running_tab()
  tab.resize(390, 800)
  expect not tab.overflows_horizontally(css("html"))

  // The left of the screen is the south of the park.
  tab.key_down("left")
  wait(400ms)
  tab.key_up("left")
  expect drawn(tab, ".fox").heading == 90

  // The board is 370 pixels wide, so this is the park's (893, 106).
  tab.finger_down(css(".board"), 300.0, 500.0)
  wait(1s)
  fox = drawn(tab, ".fox")
  expect (fox.heading - fox.position.heading_to(helpers.point_of(893.0, 106.0))).abs() <= 1
}

test "clicking about at random never breaks the page" {
  set_time_limit(180s)
  escape = share.encode(players.finished(:green, 3))
  open_tab(each("/", "/?escape={escape}")).run_random_steps(40)
}

test "time slows down while a chaser is close" {
  tab = running_tab()
  tab.key_down("left")
  wait(500ms)
  tab.key_up("left")
  for _ in 0..100 {
    (fox, dog) = (drawn(tab, ".fox").position, drawn(tab, ".dog.greyhound").position)
    if fox.is_within(7000, dog) { break }
    steer(tab, fox.heading_to(dog))
  }

  // The fox is in a hedge by now, so this times the dog, which would usually cover 14.4 pixels.
  before = drawn(tab, ".dog.greyhound").position
  wait(100ms)
  expect 780 < drawn(tab, ".dog.greyhound").position.distance(before) < 900
}

// A tab in which the last dog has just left the fox.
fn spiraling_tab(place: park.Park) -> BrowserTab {
  tab = running_tab()
  tab.click("{place.title}, 0 rosettes")
  tab.click("Run!")
  wait(1500ms)
  for _ in 0..300 {
    if tab.count(css(".dog.after-fox")) == 0 { break }
    expect tab.count(css(".spiral")) == 0
    helpers.play(tab, place, 1)
  }

  tab
}

test "a spiral is announced once nobody has chased the fox for three seconds" {
  set_time_limit(180s)
  tab = spiraling_tab(:green)
  wait(2700ms)
  expect tab.texts(css(".spiral")) == ["Nobody is chasing you…"]
  wait(400ms)
  expect tab.texts(css(".spiral")) == ["A spiral! They're all chasing each other."]
  expect tab.count(css(".tether")) == 4
}

test "a fan is drawn just as large as the rules have it" {
  // It reaches 64 pixels, to 45 degrees on each side.
  expect open_tab("/").attribute(css(".corgi .fan"), "d")
    == "M 0 0 L 45.3 -45.3 A 64 64 0 0 1 45.3 45.3 Z"
}

test "a page that's opened again has a new deal" {
  tab = muted_tab()
  var deals = Set<Int>()
  for _ in 0..6 {
    deals.add(watch_deal(tab))
    tab.reload()
  }

  expect deals.size > 2
}

test "new rounds bring every deal, and the page says the same things whichever it is" {
  set_time_limit(180s)
  tab = muted_tab()
  var deals = Set<Int>(), screens = Set<List<Text>>()
  for _ in 0..400 {
    if deals.size == 24 { break }
    tab.click("Puppy Green, 0 rosettes")
    ready = tab.screen()
    deals.add(watch_deal(tab))
    running = tab.screen()
    tab.click("Pause")
    screens.add([ready, running, tab.screen()])
  }

  expect deals.size == 24
  expect screens.size == 1
}

test "a stall between two frames moves the chase on by only a tenth of a second" {
  tab = muted_tab()
  tab.set_frame_rate(1)
  tab.click("Run!")
  var ticks = List<Int>()
  for _ in 0..12 {
    wait(1s)
    ticks.push(points(tab, ".fox-trail .trail").size - 1)
  }

  expect ticks[2..].all(tick => tick > 0)
  for i in 3..ticks.size { expect ticks[i] - ticks[i - 1] == 4 }
}

// Deals until it gets a round that ends as wanted if the fox is left alone, and plays that out.
fn lost_tab(ending: Outcome) -> BrowserTab {
  tab = muted_tab()
  deals = List.filled_by(24, deal => deal).filter(deal => {
    var run = Run(:green, deal)
    while run.chase.outcome is none { run.step(none) }
    run.chase.outcome == ending
  })

  expect not deals.is_empty()
  for _ in 0..400 {
    if deals.has(watch_deal(tab)) { break }
    tab.click("Puppy Green, 0 rosettes")
  }

  tab.set_frame_rate(10)
  expect becomes_true(120s, () => tab.is_visible("Try again"))
  tab
}

test "running out of time says so, and wins nothing" {
  set_time_limit(180s)
  tab = lost_tab(:locked_in)
  expect tab.texts(css(".notice h2, .notice p"))
    == ["The park has closed", "You have one minute to get out."]
  expect tab.texts(css(".clock")) == ["Closes in 0 s"]
  expect tab.is_visible("Puppy Green, 0 rosettes")
}

test "a whole minute's tracks can be studied, and a dog called from them" {
  set_time_limit(180s)
  tab = lost_tab(:locked_in)
  tab.click("Study the tracks")
  curves = helpers.drawn_curves(tab)
  expect curves.all(curve => curve.size == 2401)
  helpers.call(tab, "Dash", "Copies")
  tab.click("Replay")
  wait(61s)
  expect tab.value("Moment") == "2400" and helpers.drawn_curves(tab) == curves
}

test "losing the ball names the dog that took it" {
  set_time_limit(180s)
  (breed, name) = each((Breed.dalmatian, "Domino"), (Breed.poodle, "Fifi"))
  expect lost_tab(:caught(breed)).texts(css(".notice h2")) == ["{name} got the ball back"]
}

test "each fan is at its dog's nose, and is red only while that dog is after the fox" {
  tab = running_tab()
  brush_greyhound(tab)
  for breed in Breed.all {
    marks = "svg.lawn > .{breed.name}:not(.dog, .callout)"
    expect drawn(tab, "{marks} > g") == drawn(tab, ".dog.{breed.name}")
    expect tab.count(css("{marks}.after-fox .fan")) == if breed == :greyhound { 0 } else { 1 }
  }
}

test "the cards and the guide describe each breed and each habit rightly" {
  tab = open_tab("/")
  expect tab.texts(css(".pack small")) == [
    "Greyhound: fastest, with the widest turns",
    "Dalmatian: fast, with wide turns",
    "Poodle: slower, with tight turns",
    "Corgi: slowest, with the tightest turns",
  ]
  expect tab.texts(css(".habits b, .habits small")) == [
    "Runs straight",
    "Its nose points right at its target.",
    "Aims ahead",
    "It heads for where its target will be.",
    "Cuts off",
    "It gets between its target and the next gate.",
    "Copies",
    "It runs the same way as whoever is closest.",
  ]
}

test "trying again stays in the same park" {
  set_time_limit(120s)
  tab = muted_tab()
  tab.set_frame_rate(10)
  tab.click("Moonlight Heath, 0 rosettes")
  tab.click("Run!")
  expect becomes_true(120s, () => tab.is_visible("Try again"))
  tab.click("Try again")
  expect tab.texts(css("#play .bar h2")) == ["Moonlight Heath"]
}

test "a dog that turns on the fox calls out You!, and one that's drawn off calls out Woof!" {
  set_time_limit(300s)
  var tab = running_tab(), heard = Set<Text>()
  for step in 0..2000 {
    if heard.size == 3 { break }
    if tab.count(css(".stage.moving")) == 0 {
      tab = open_tab("/", browser: "player {step}")
      tab.set_frame_rate(20)
      tab.click("Mute")
      tab.click("Run!")
      wait(1500ms)
    }

    helpers.play(tab, :green, 1)
    for breed in Breed.all {
      word = tab.texts(css(".callout.{breed.name}")).last() else continue
      expect (word == "You!") == (tab.texts(css(".{breed.name} .chasing")) == ["Chasing you"])
      heard.add(word)
    }
  }

  expect heard.has("Brush!") and heard.has("You!") and heard.has("Woof!")
}

test "a whole round: escape by the keys, read the habits off the drawing, and win rosettes" {
  set_time_limit(300s)
  tab = played_escape_tab()
  route = points(tab, ".fox-curve")
  expect route[0] == helpers.point_of(400.0, 320.0)
  expect route[route.size - 1].is_within(3900, helpers.point_of(925.0, 320.0))
  expect tab.is_visible("Puppy Green, 1 rosette")
  tab.click("Copy link")
  expect (tab.copied() else "").contains("/?escape=2-green-")

  check_answers(tab, deduce_habits(tab))
  expect tab.is_visible("You named 4 of 4")
  expect tab.texts(css(".prizes b")) == ["Escape", "Spiral: not this time", "Insight"]
  tab.click("On to Blossom Walk")
  expect tab.texts(css(".gates")) == ["Gates 0 of 6"] and tab.is_focused("Run!")

  tab.reload()
  expect tab.is_visible("Puppy Green, 2 rosettes")
  expect tab.attribute("Blossom Walk, 0 rosettes", "aria-pressed") == "true"
}
