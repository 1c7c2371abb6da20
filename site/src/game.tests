import test_tabs { css, wait }
import ./helpers { guesses, pause_and_study }
import ./rules/helpers as fields { body_at, field_with }

with test_tabs, layout.Layout = helpers.Unmeasured {}

test "only a dog that's close, and after the fox, slows time down" {
  // The greyhound is at (300, 300).
  near = field_with(body_at(405, 300, 0))
  expect wanted_rate(near) == 0.55
  expect wanted_rate(field_with(body_at(406, 300, 0))) == 1.0

  var dogs = copy near.dogs
  dogs[0].switch_to(:dog(:corgi))
  expect wanted_rate(Field(near.fox, dogs)) == 1.0
}

test "trying again keeps the guesses, and a new deal or a reload doesn't" {
  tab = helpers.running_tab()
  wait(2s)
  pause_and_study(tab)
  tab.click("Fifi: Copies")
  expect tab.stored(:session, "escape") is none
  tab.click("Try again")
  expect tab.texts(css(".clock")) == ["Closes in 60 s"]
  pause_and_study(tab)
  expect guesses(tab) == ["", "", "Copies", ""]

  if each(true, false) { tab.reload() } else { tab.click("Puppy Green, 0 rosettes") }
  expect not tab.is_visible("Study the tracks")
  tab.click("Run!")
  pause_and_study(tab)
  expect guesses(tab) == ["", "", "", ""]
}
