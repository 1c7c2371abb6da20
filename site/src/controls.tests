import test_tabs { css, wait }
import ./helpers { drawn, muted_tab, running_tab }
import ./layout

with test_tabs, layout.Layout = helpers.Unmeasured {}

test "each of the eight steering keys turns the fox its own way" {
  tab = running_tab()
  for (key, heading) in each(
    [("w", 270), ("a", 180), ("s", 90), ("d", 0)],
    [("up", 270), ("left", 180), ("down", 90), ("right", 0)],
  ) {
    tab.key_down(key)
    wait(400ms)
    tab.key_up(key)
    expect drawn(tab, ".fox").heading == heading
  }
}

test "opposite keys cancel out, and the fox runs straight on" {
  tab = running_tab()
  tab.key_down("up")
  wait(400ms)
  tab.key_down("down")
  wait(400ms)
  expect drawn(tab, ".fox").heading == 270
}

test "a key that's part of a browser's shortcut doesn't steer" {
  tab = running_tab()
  tab.key_down(each("ctrl", "alt", "meta"))
  tab.key_down("s")
  wait(400ms)
  expect drawn(tab, ".fox").heading == 0
}

test "a key takes over from the pointer, even once it's let go" {
  tab = running_tab()
  tab.point_at(css("svg.lawn"), 900.0, 320.0)
  tab.key_down("down")
  wait(400ms)
  tab.key_up("down")
  wait(400ms)
  expect drawn(tab, ".fox").heading == 90
}

test "P pauses and carries on, once for each press however long it's held" {
  tab = running_tab()
  tab.key_down("p")
  tab.key_repeat("p")
  tab.key_up("p")
  expect tab.is_visible("Paused")
  tab.press("p")
  expect not tab.is_visible("Paused") and tab.texts(css(".countdown")) == ["3"]
}

test "before a chase, neither P nor the help starts or pauses it" {
  tab = muted_tab()
  tab.press("p")
  tab.press("?")
  tab.click("Got it")
  wait(2s)
  expect tab.texts(css(".notice h2")) == ["You have the ball. They want it back."]
}

test "P doesn't set the dogs loose behind the help" {
  tab = running_tab()
  tab.press("?")
  tab.press("p")
  wait(10s)
  tab.click("Got it")
  expect tab.is_visible("Paused") and tab.texts(css(".clock")) == ["Closes in 60 s"]
}
