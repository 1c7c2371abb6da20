import test_tabs { css, wait }
import ../helpers { running_tab }
import ../layout

with test_tabs, layout.Layout = helpers.Unmeasured {}

test "the first card and the help both tell of calling" {
  tab = helpers.muted_tab()
  expect tab.has_text(css(".notice"), "call a dog's habit")
  tab.click("Help")
  for said in ["Study the tracks", "Call it", "once in a deal", "outfoxes", "Insight"] {
    expect tab.has_text(css("dialog"), said)
  }
}

test "the help pauses a chase, and leaves it paused" {
  tab = running_tab()
  tab.click("Help")
  wait(10s)
  tab.click("Got it")
  expect tab.is_visible("Keep running") and tab.texts(css(".clock")) == ["Closes in 60 s"]
}
