import test_tabs { css, open_tab, wait }
import ./helpers { running_tab }
import ./layout

with test_tabs, layout.Layout = helpers.Unmeasured {}

test "the sound stays off once it's muted" {
  tab = open_tab("/")
  expect tab.attribute("Mute", "aria-pressed") == "false"
  tab.press("m")
  tab.reload()
  expect tab.attribute("Mute", "aria-pressed") == "true"
}

test "a chase with the sound on plays through a gate and on to its end" {
  set_time_limit(120s)
  tab = running_tab()
  tab.press("m")
  tab.point_at(css("svg.lawn"), 680.0, 120.0)
  wait(2s)
  tab.press("right")
  wait(12s)
  expect tab.texts(css(".gates")) == ["Gates 1 of 5"] and tab.is_visible("Try again")
}
