import test_tabs { css }
import ../helpers { link_tab, name_habits, sample_tab }
import ../rules/links { sample_habits }
import ../rules/players { finished }
import ../rules/share

with test_tabs, layout.Layout = helpers.Unmeasured {}

test "the answers say which guesses were right, and what the others should have been" {
  tab = sample_tab()
  name_habits(tab, ["Copies", "Aims ahead", "Cuts off", "Runs straight"])
  expect tab.count(css(".answer")) == 0
  tab.click("Check my answers")
  expect tab.is_visible("You named 1 of 4") and tab.count(css(".choices")) == 0
  expect tab.texts(css(".answer b")) == sample_habits
  expect tab.texts(css(".answer > span"))
    == ["Right", "You said: Aims ahead", "You said: Cuts off", "You said: Runs straight"]
}

test "the answers can't be checked while two dogs would share a habit" {
  tab = sample_tab()
  name_habits(tab, ["Copies", "Aims ahead", "Cuts off", "Copies"])
  expect tab.attribute("Dash: Copies", "aria-pressed") == "false"
  expect tab.is_disabled("Check my answers")
  tab.click("Dash: Runs straight")
  expect tab.is_enabled("Check my answers")
}

test "until the answers are checked, the questions read the same whatever the deal" {
  set_time_limit(120s)
  escapes = List
    .filled_by(8, i => finished(:green, 3 * i + i % 2))
    .filter(run => run.chase.outcome == :escaped)
  expect escapes.size > 2
  var unchecked = Set<List<Text>>(), checked = Set<List<Text>>()
  for escape in escapes {
    tab = link_tab(share.encode(escape))
    blank = tab.texts(css("aside"))
    name_habits(tab, sample_habits)
    tab.click("Trace Fifi")
    tab.type("Moment", "0")
    unchecked.add(blank + tab.texts(css("aside, .snapshot, .legend")))
    tab.click("Check my answers")
    checked.add(tab.texts(css("aside")))
  }

  expect unchecked.size == 1 and checked.size == escapes.size
}
