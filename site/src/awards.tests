import test_tabs { css, wait }
import ./helpers { check_answers, escape_from, muted_tab, planted_escape_tab, sample_tab }
import ./layout
import ./rules/links { sample_habits }

with test_tabs, layout.Layout = helpers.Unmeasured {}

test "an escape wins in its own park, and keeps what another tab has won meanwhile" {
  set_time_limit(300s)
  tab = helpers.muted_tab()
  tab.click("Blossom Walk, 0 rosettes")
  tab.click("Run!")
  wait(1500ms)
  tab.store(
    :local,
    "rosettes",
    `{"prizes":[{"place":"moon","rosette":"insight"}]}`,
    is_heard: false,
  )
  escape_from(tab, :blossom)
  expect tab.count(css("nav [aria-pressed=true] .ribbon-escape.won")) == 1
  expect tab.count(css("nav .ribbon-escape.won")) == 1
  expect tab.count(css("nav .ribbon-insight.won")) == 1
  expect tab.is_visible("Moonlight Heath, 1 rosette")

  check_answers(tab, sample_habits)
  tab.click("Deal again here")
  expect tab.is_visible("Run!") and tab.texts(css("#play .bar h2")) == ["Blossom Walk"]
}

test "an escape from a link wins nothing, and leaves the address when a new round begins" {
  tab = sample_tab()
  check_answers(tab, sample_habits)
  tab.click("Try this park yourself")
  expect tab.attribute("Conker Common, 0 rosettes", "aria-pressed") == "true"
  expect tab.address() == "/" and tab.is_visible("Run!")
}

test "a round that follows a link starts with no guesses, and can win rosettes" {
  set_time_limit(300s)
  tab = sample_tab()
  tab.set_frame_rate(20)
  tab.click("Mute")
  check_answers(tab, sample_habits)
  tab.click("Puppy Green, 0 rosettes")
  tab.click("Run!")
  wait(1500ms)
  escape_from(tab, :green)
  expect tab.count(css(".choices [aria-pressed=false]")) == 16
  expect tab.count(css("nav .ribbon-escape.won")) == 1
}

test "saved rosettes that can't be read leave the game playable" {
  tab = muted_tab()
  tab.store(:local, "rosettes", each("\{", `{"prizes":[{"place":"beach","rosette":"escape"}]}`))
  tab.reload()
  expect tab.is_visible("Run!") and tab.is_visible("Puppy Green, 0 rosettes")
}

test "all three can be won in the last park, which offers only another deal" {
  tab = planted_escape_tab(links.moon)
  check_answers(tab, links.moon_habits)
  expect tab.is_visible("You named 4 of 4") and tab.is_visible("Moonlight Heath, 3 rosettes")
  expect tab.texts(css(".prizes b")) == ["Escape", "Spiral", "Insight"]
  expect tab.count(css(".prizes .won")) == 3
  expect tab.texts(css("button.onward")) == ["Deal again here"]
  wait(2s)
  tab.click("Deal again here")
  expect tab.count(css("dialog")) == 0 and tab.is_visible("Run!")
  expect tab.texts(css("#play .bar h2")) == ["Moonlight Heath"]
}
