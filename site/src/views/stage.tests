import test_tabs { BrowserTab, css, wait }
import ../helpers { losing_tab, lost_tab, running_tab }
import ../layout
import ../rules/park
import ../rules/runners { Breed }

with test_tabs, layout.Layout = helpers.Unmeasured {}

test "on a phone, each card fits over the park" {
  set_time_limit(120s)
  tab = helpers.muted_tab()
  for button in ["Run!", "Keep running", "Try again"] {
    for (width, height) in [(320, 568), (390, 660), (568, 320), (844, 340)] {
      tab.resize(width, height)
      expect helpers.is_inside(tab, ".notice", ".stage")
    }

    tab.click(button)
    if button == "Run!" { tab.click("Pause") }
    if button == "Keep running" {
      expect test_tabs.becomes_true(120s, () => tab.is_visible("Try again"))
    }
  }
}

test "the clock warns of the last ten seconds, and of no others" {
  set_time_limit(180s)
  tab = losing_tab(:locked_in)
  var plain = Set<Text>(), warned = Set<Text>()
  while not tab.is_visible("Try again") {
    wait(500ms)
    for reading in tab.texts(css(".clock:not(.danger)")) { plain.add(reading) }
    for reading in tab.texts(css(".clock.danger")) { warned.add(reading) }
  }

  expect plain.has("Closes in 11 s") and not warned.any(reading => plain.has(reading))
  expect warned == Set.of(List.filled_by(11, seconds => "Closes in {seconds} s"))
}

test "running out of time says so, and wins nothing" {
  set_time_limit(180s)
  tab = lost_tab(:locked_in)
  expect tab.texts(css(".notice h2, .notice p"))
    == ["The park has closed", "You have one minute to get out."]
  expect tab.texts(css(".clock")) == ["Closes in 0 s"]
  expect tab.is_visible("Puppy Green, 0 rosettes")
}

test "losing the ball names the dog that took it" {
  set_time_limit(180s)
  (breed, name) = each((Breed.dalmatian, "Domino"), (Breed.poodle, "Fifi"))
  expect lost_tab(:caught(breed)).texts(css(".notice h2")) == ["{name} got the ball back"]
}

// A tab in which the last dog has just left the fox.
fn spiraling_tab(place: park.Park) -> BrowserTab {
  tab = running_tab()
  tab.click("{place.title}, 0 rosettes")
  tab.click("Run!")
  wait(1500ms)
  for _ in 0..300 {
    if tab.count(css(".dog.after-fox")) == 0 { break }
    expect tab.count(css(".spiral")) == 0
    helpers.play(tab, place, 1)
  }

  tab
}

test "a spiral is announced once nobody has chased the fox for three seconds" {
  set_time_limit(180s)
  tab = spiraling_tab(:green)
  wait(2700ms)
  expect tab.texts(css(".spiral")) == ["Nobody is chasing you…"]
  wait(400ms)
  expect tab.texts(css(".spiral")) == ["A spiral! They're all chasing each other."]
  expect tab.count(css(".tether")) == 4
}
