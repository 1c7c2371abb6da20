// The player steers by the picture, so it has to show what the rules go by.
import test_tabs { BrowserTab, css, open_tab, wait }
import ../helpers { drawn, numbers, point_of, points, running_tab, steer }
import ../layout
import ../rules/park { Park }
import ../rules/players { across }

with test_tabs, layout.Layout = helpers.Unmeasured {}

fn position(tab: BrowserTab, selector: Str) -> Point {
  [x, y] = numbers(tab, selector, "transform") else panic("that isn't a point")
  point_of(x, y)
}

test "each park's gates and hedges are drawn where the rules have them" {
  (tab, place) = (open_tab("/"), each(Park.all))
  tab.click("{place.title}, 0 rosettes")
  course = place.course()
  expect tab.count(css(".gate")) == course.gates.size
  for i, gate in course.gates {
    sign = ".gate:nth-of-type({i + 1})"
    expect position(tab, sign) == gate.center
    expect numbers(tab, "{sign} > g", "transform") == [F64(gate.heading)]
    expect tab.attribute(css("{sign} .ribbon"), "d") == "M 0 -38 V 38"
  }

  expect tab.count(css(".hedge")) == course.bushes.size
  for bush in course.bushes {
    expect tab.count(css(".hedge[transform='{picture.at(bush)}']")) == 1
  }
}

test "a fox that runs into any side of the fence is drawn whole" {
  set_time_limit(120s)
  (key, x, y) = each(("up", -1, 20), ("down", -1, 620), ("left", 20, -1), ("right", 940, -1))
  tab = running_tab()
  tab.key_down(key)
  wait(4s)
  fox = drawn(tab, ".fox").position
  expect fox.x == 100 * x or fox.y == 100 * y
  expect helpers.is_inside(tab, ".fox", ".board")
}

test "the first park shows its gates in order, and four dogs that are after the fox" {
  tab = open_tab("/")
  expect tab.texts(css(".gate")) == ["1", "2", "3", "4", "Out"]
  expect tab.texts(css(".gate.next")) == ["1"]
  expect tab.count(css(".dog.after-fox")) == 4
}

test "a trail runs from where its runner started to where it is" {
  tab = running_tab()
  wait(1s)
  trail = points(tab, ".greyhound .trail")
  expect trail[0] == helpers.point_of(70.0, 70.0)
  expect trail[trail.size - 1].is_within(530, drawn(tab, ".dog.greyhound").position)
}

test "the arrow beside the fox points to the next gate" {
  // The gate is 220 pixels east of the fox, and 150 north.
  expect drawn(open_tab("/"), ".compass").heading == 326
}

test "a fan is drawn just as large as the rules have it" {
  // It reaches 64 pixels, to 45 degrees on each side.
  expect open_tab("/").attribute(css(".corgi .fan"), "d")
    == "M 0 0 L 45.3 -45.3 A 64 64 0 0 1 45.3 45.3 Z"
}

// The greyhound comes from the top left, and the fox swerves across it.
fn brush_greyhound(tab: BrowserTab) {
  for _ in 0..200 {
    if tab.count(css(".dog.greyhound.after-fox")) == 0 { return }
    (fox, dog) = (drawn(tab, ".fox"), drawn(tab, ".dog.greyhound"))
    nose = dog.position.moved(dog.heading, 5000)
    is_close = fox.position.is_within(9000, dog.position)
    steer(tab, if is_close { across(fox, dog) } else { fox.position.heading_to(nose) })
  }
}

test "a brush is called out, and the dog's card and tether show whom it's chasing now" {
  tab = running_tab()
  expect tab.texts(css(".chasing")) == List.filled(4, "Chasing you")
  brush_greyhound(tab)
  expect tab.texts(css(".greyhound .chasing")) == ["Chasing Biscuit"]
  expect tab.texts(css(".callout")) == ["Brush!"]
  expect tab.count(css(".double-take")) == 1 and tab.count(css(".greyhound .double-take")) == 1
  ends = [".dog.greyhound", ".dog.corgi"].map(dog => drawn(tab, dog).position)
  expect points(tab, ".greyhound .tether") == ends
}

test "each fan is at its dog's nose, and is red only while that dog is after the fox" {
  tab = running_tab()
  brush_greyhound(tab)
  for breed in Breed.all {
    marks = "svg.lawn > .{breed.name}:not(.dog, .callout)"
    expect drawn(tab, "{marks} > g") == drawn(tab, ".dog.{breed.name}")
    expect tab.count(css("{marks}.after-fox .fan")) == if breed == :greyhound { 0 } else { 1 }
  }
}

test "a dog that turns on the fox calls out You!, and one that's drawn off calls out Woof!" {
  set_time_limit(300s)
  var tab = running_tab(), heard = Set<Text>()
  for step in 0..2000 {
    if heard.size == 3 { break }
    if tab.count(css(".stage.moving")) == 0 {
      tab = open_tab("/", browser: "player {step}")
      tab.set_frame_rate(20)
      tab.click("Mute")
      tab.click("Run!")
      wait(1500ms)
    }

    helpers.play(tab, :green, 1)
    for breed in Breed.all {
      word = tab.texts(css(".callout.{breed.name}")).last() else continue
      expect (word == "You!") == (tab.texts(css(".{breed.name} .chasing")) == ["Chasing you"])
      heard.add(word)
    }
  }

  expect heard.has("Brush!") and heard.has("You!") and heard.has("Woof!")
}
