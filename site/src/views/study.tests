import test_tabs { css, wait }
import ../helpers {
  call, check_answers, curves_of, drawn, drawn_curves, escape_from, first_deal_tab, link_tab,
  lose_and_study, lost_tab, pause_and_study, sample_tab, spot,
}
import ../layout
import ../rules/links { sample }
import ../rules/share

with test_tabs, layout.Layout = helpers.Unmeasured {}

// The whole chase in the first deal, if nobody steers.
fn unsteered() -> Run {
  var run = Run(:green, 0)
  while run.chase.outcome is none { run.step(none) }
  expect run.chase.outcome == :caught(:poodle) and run.chase.ticks == 326
  run
}

test "a loss can be studied up to its last tick, but not checked, saved or linked" {
  set_time_limit(120s)
  tab = first_deal_tab()
  lose_and_study(tab)
  expect tab.is_focused(css("h2", text: "Tracks on Puppy Green"))
  expect drawn_curves(tab) == curves_of(unsteered()) and tab.attribute("Moment", "max") == "326"
  tab.type("Moment", "200")
  expect drawn(tab, ".poodle .dog").position
    == unsteered().frames[200].field.dog(:poodle).body.position
  expect tab.count(css(".aim, .answer")) == 0 and not tab.is_visible("Check my answers")
  expect tab.texts(css(".tools button")) == ["Replay", "Try again"]

  // There's nothing to carry on with.
  tab.press("p")
  expect tab.is_visible("Tracks on Puppy Green")
}

test "while studying, the last moment shows the runners only if the traced dog has a guess" {
  set_time_limit(120s)
  tab = first_deal_tab()
  lose_and_study(tab)
  tab.click("Fifi: Copies")
  tab.click("Trace Dash")
  expect tab.count(css(".snapshot")) == 0
  tab.click("Dash: Cuts off")
  expect tab.value("Moment") == "326" and tab.count(css(".snapshot .dog")) == 4
  expect spot(tab, ".fox") == [940.0, 320.0] and spot(tab, ".guessed-aim") == [835.0, 328.0]
  expect tab.has_text(css(".legend"), "A dashed line joins a dog to its target")
  tab.click("Trace Dash")
  expect tab.count(css(".snapshot")) == 0 and tab.has_text(css(".legend"), "The dots are the fox")
}

test "at a pause's last moment, a right call shows the true aim, and a wrong one the curves alone" {
  set_time_limit(120s)
  tab = first_deal_tab()
  pause_and_study(tab)
  tab.click("Trace Dash")
  helpers.call(tab, "Dash", "Runs straight")
  expect spot(tab, ".aim") == spot(tab, ".fox") and tab.count(css(".guessed-aim")) == 0
  tab.click("Trace Domino")
  tab.click("Domino: Copies")
  expect tab.count(css(".dalmatian .guessed-aim")) == 1
  helpers.call(tab, "Domino", "Copies")
  expect tab.count(css(".snapshot")) == 0
}

test "after an escape, the last moment is the curves alone, even if the traced dog has a guess" {
  tab = sample_tab()
  tab.click("Trace Dash")
  tab.click("Dash: Cuts off")
  expect tab.count(css(".snapshot")) == 0
  tab.type("Moment", "768")
  expect tab.count(css(".guessed-aim")) == 1
}

test "after two minutes of study and guesses, the chase goes on as it would have" {
  set_time_limit(120s)
  tab = first_deal_tab()
  wait(4s)
  tab.click("Pause")
  everyone = [".fox", ".dog.greyhound", ".dog.dalmatian", ".dog.poodle", ".dog.corgi"]
  paused = (everyone.map(runner => drawn(tab, runner)), tab.texts(css(".clock, .chasing")))
  tab.click("Study the tracks")
  tab.click("Dash: Runs straight")
  tab.click("Fifi: Copies")
  tab.click("Replay")
  wait(2m)
  tab.click("Keep running")
  expect (everyone.map(runner => drawn(tab, runner)), tab.texts(css(".clock, .chasing"))) == paused
  lose_and_study(tab)
  expect drawn_curves(tab) == curves_of(unsteered())
}

test "a chase that's studied before its first tick shows where everyone starts" {
  tab = helpers.muted_tab()
  tab.click("Run!")
  pause_and_study(tab)
  tab.click("Replay")
  wait(1s)
  expect drawn(tab, ".fox").position.x == 40_000 and tab.is_visible("Replay")
}

test "the keys lead to the tracks and back, and then steer again" {
  tab = helpers.running_tab()
  for key in ["p", "tab", "enter"] { tab.press(key) }
  expect tab.is_visible("Tracks on Puppy Green")
  if each(true, false) { tab.press("p") } else { tab.press_in("Keep running", "enter") }
  tab.key_down("up")
  wait(2s)
  expect drawn(tab, ".fox").heading == 270
}

test "clicking about at random while studying never breaks the page" {
  set_time_limit(180s)
  tab = helpers.running_tab()
  wait(1s)
  pause_and_study(tab)
  helpers.call(tab, "Dash", "Copies")
  tab.run_random_steps(40)
}

test "on a phone, a replay shows the whole of a fox at the fence, and a finger can make a call" {
  set_time_limit(120s)
  tab = test_tabs.open_blank_tab()
  tab.add_touch_screen()
  tab.resize(320, 568)
  tab.visit("/")
  tab.set_frame_rate(10)
  tab.tap("Run!")
  wait(5200ms)
  for button in ["Pause", "Study the tracks", "Domino: Runs straight", "Trace Domino"] {
    tab.tap(button)
  }

  tab.type("Moment", "130")
  expect drawn(tab, ".fox").position.x == 94_000
  expect [".fox", ".guessed-aim"].all(part => helpers.is_inside(tab, part, ".board"))
  expect not tab.overflows_horizontally(css("html"))
  tab.tap("Domino: Call it")
  tab.tap(css("dialog button", text: "Call it"))
  expect helpers.is_in_view(tab, ".dalmatian .called", 320, 568)
}

test "the escape's figures are shown" {
  // It took 769 ticks, with brushes at 134 and 295. From tick 501 on, no dog was after the fox.
  expect sample_tab().texts(css(".figure")) == ["Time 19.2 s", "Brushes 2", "Longest spiral 6.7 s"]
}

test "the zoom buttons cover neither the drawing nor the tools, and still zoom" {
  set_time_limit(120s)
  tab = test_tabs.open_blank_tab()
  tab.add_touch_screen()
  tab.visit("/?escape={share.encode(sample())}")
  for (width, height) in [(320, 568), (844, 390), (1280, 800), (390, 800)] {
    tab.resize(width, height)
    buttons = tab.bounding_box(css(".zoomable-buttons"))
    expect tab.bounding_boxes(css(".board, .tools > *, .legend"))
      .all(box => not box.overlaps(buttons))
    expect not tab.overflows_horizontally(css("html"))
  }

  tab.tap("Zoom in")
  expect tab.is_enabled("Show all")
}

test "a whole minute's tracks can be studied, and a dog called from them" {
  set_time_limit(180s)
  tab = lost_tab(:locked_in)
  tab.click("Study the tracks")
  curves = helpers.drawn_curves(tab)
  expect curves.all(curve => curve.size == 2401)
  helpers.call(tab, "Dash", "Copies")
  tab.click("Replay")
  wait(61s)
  expect tab.value("Moment") == "2400" and helpers.drawn_curves(tab) == curves
}

const on_lines = "A dashed line joins a dog to its target, a thick one is the way it faces, and the next gate is yellow."
const on_guesses = "In a replay, a traced dog shows where it would aim if your guess were true."

test "a replay's legend tells of guesses until the check, and then of the crosshairs" {
  tab = link_tab(links.green)
  tab.type("Moment", "220")
  expect tab.texts(css(".legend")) == ["{on_lines} {on_guesses}"]
  check_answers(tab, links.green_habits)
  expect tab.texts(css(".legend")) == ["{on_lines} The crosshairs are its aim."]
}

test "before the check, a replay's legend tells of an outfoxed dog's crosshairs too" {
  set_time_limit(300s)
  tab = first_deal_tab()
  pause_and_study(tab)
  call(tab, "Dash", "Runs straight")
  escape_from(tab, :green)
  tab.type("Moment", "220")
  expect tab.texts(css(".legend"))
    == ["{on_lines} Crosshairs are an outfoxed dog's aim. {on_guesses}"]
}
