// The page as a whole, and its shortcuts.
import test_tabs { css, open_tab, wait }
import ./helpers { check_answers, deduce_habits, muted_tab, played_escape_tab, points, running_tab }
import ./rules/players

with test_tabs, layout.Layout = helpers.Unmeasured {}

test "clicking about at random never breaks the page" {
  set_time_limit(180s)
  escape = share.encode(players.finished(:green, 3))
  open_tab(each("/", "/?escape={escape}")).run_random_steps(40)
}

test "a whole round: escape by the keys, read the habits off the drawing, and win rosettes" {
  set_time_limit(300s)
  tab = played_escape_tab()
  route = points(tab, ".fox-curve")
  expect route[0] == helpers.point_of(400.0, 320.0)
  expect route[route.size - 1].is_within(3900, helpers.point_of(925.0, 320.0))
  expect tab.is_visible("Puppy Green, 1 rosette")
  tab.click("Copy link")
  expect (tab.copied() else "").contains("/?escape=2-green-")

  check_answers(tab, deduce_habits(tab))
  expect tab.is_visible("You named 4 of 4")
  expect tab.texts(css(".prizes b")) == ["Escape", "Spiral: not this time", "Insight"]
  tab.click("On to Blossom Walk")
  expect tab.texts(css(".gates")) == ["Gates 0 of 6"] and tab.is_focused("Run!")

  tab.reload()
  expect tab.is_visible("Puppy Green, 2 rosettes")
  expect tab.attribute("Blossom Walk, 0 rosettes", "aria-pressed") == "true"
}

test "P pauses and carries on, once for each press however long it's held" {
  tab = running_tab()
  tab.key_down("p")
  tab.key_repeat("p")
  tab.key_up("p")
  expect tab.is_visible("Paused")
  tab.press("p")
  expect not tab.is_visible("Paused") and tab.texts(css(".countdown")) == ["3"]
}

test "before a chase, neither P nor the help starts or pauses it" {
  tab = muted_tab()
  tab.press("p")
  tab.press("?")
  tab.click("Got it")
  wait(2s)
  expect tab.texts(css(".notice h2")) == ["You have the ball. They want it back."]
}

test "P doesn't set the dogs loose behind the help" {
  tab = running_tab()
  tab.press("?")
  tab.press("p")
  wait(10s)
  tab.click("Got it")
  expect tab.is_visible("Paused") and tab.texts(css(".clock")) == ["Closes in 60 s"]
}
