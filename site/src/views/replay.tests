import test_tabs { BrowserTab, css, wait }
import ../helpers {
  check_answers, drawn, link_tab, name_habits, numbers, points, running_tab, sample_tab,
}
import ../layout
import ../rules/links { sample, sample_habits }
import ../rules/runners { Body }

with test_tabs, layout.Layout = helpers.Unmeasured {}

fn moment(tab: BrowserTab) -> Int {
  tab.value("Moment").to_int() else panic("a slider's value is a number")
}

test "the slider shows where everyone was, and which gate was next" {
  tab = sample_tab()
  tab.type("Moment", "140")
  field = sample().frames[140].field
  expect drawn(tab, ".fox") == Body { ..field.fox, travel: none }
  for dog in field.dogs {
    expect drawn(tab, ".{dog.breed.name} .dog") == Body { ..dog.body, travel: none }
  }

  expect numbers(tab, ".exit", "transform") == [790.0, 420.0]

  for dog in field.dogs {
    nose = points(tab, ".{dog.breed.name} .nose")
    expect nose[0] == dog.body.position and nose[0].heading_to(nose[1]) == dog.body.heading
  }

  // Domino has just been turned onto Dash.
  expect points(tab, ".dalmatian .to-target")[1] == field.dog(:greyhound).body.position
}

test "the slider tells a screen reader its moment in seconds" {
  tab = link_tab(links.green)
  tab.type("Moment", "220")
  expect tab.attribute("Moment", "aria-valuetext") == "5.5 s"
}

test "a replay starts from the beginning, can be stopped, and ends on the drawing" {
  tab = sample_tab()
  tab.click("Replay")
  wait(1s)
  tab.click("Stop")
  wait(1s)
  expect 38 <= moment(tab) <= 40
  expect tab.count(css(".snapshot")) == 1
  tab.type("Moment", "750")
  tab.click("Replay")
  wait(1s)
  expect tab.count(css(".snapshot")) == 0 and tab.is_visible("Replay")
}

test "a click on the slider stops a replay there, and it then goes on from there" {
  set_time_limit(120s)
  tab = link_tab(links.green)
  tab.click("Replay")
  wait(1s)
  slider = tab.bounding_box("Moment")
  tab.point_at("Moment", slider.width / 2.0, slider.height / 2.0)
  tab.pointer_down()
  tab.pointer_up()
  stopped_at = moment(tab)
  expect 267 <= stopped_at <= 271 and tab.texts(css(".replay")) == ["Replay"]
  wait(1s)
  expect moment(tab) == stopped_at
  tab.click("Replay")
  wait(1s)
  expect 38 <= moment(tab) - stopped_at <= 40
}

test "where a dog aims is secret until the answers are checked" {
  tab = sample_tab()
  tab.type("Moment", "0")
  expect tab.count(css(".aim")) == 0
  check_answers(tab, sample_habits)
  expect numbers(tab, ".dalmatian .aim", "transform") == [400.0, 320.0]
  expect numbers(tab, ".poodle .aim", "transform") == [640.0, 320.0]
}

test "a traced dog shows where each guess would have it aim, marked as a guess" {
  tab = running_tab()
  wait(1s)
  helpers.pause_and_study(tab)
  tab.click("Fifi: Copies")
  tab.click("Trace Dash")
  tab.type("Moment", "0")
  expect tab.count(css(".guessed-aim")) == 0
  for (habit, x, y) in [
    ("Runs straight", 400.0, 320.0), ("Aims ahead", 640.0, 320.0), ("Cuts off", 547.0, 221.0),
    ("Copies", 196.0, 97.0),
  ] {
    tab.click("Dash: {habit}")
    expect numbers(tab, ".greyhound .guessed-aim", "transform").map(n => n.round()) == [x, y]
  }

  expect tab.texts(css(".guessed-aim")) == ["Guess"] and tab.count(css(".aim")) == 0
  tab.click("Trace Dash")
  expect tab.count(css(".guessed-aim")) == 0
}

test "after an escape, a right guess aims just where the answer then does" {
  tab = sample_tab()
  name_habits(tab, sample_habits)
  breed = each(Breed.all)
  tab.click("Trace {breed.dog_name}")
  tab.type("Moment", "400")
  guessed = numbers(tab, ".guessed-aim", "transform")
  tab.click("Check my answers")
  expect numbers(tab, ".{breed.name} .aim", "transform") == guessed
  expect tab.count(css(".guessed-aim")) == 0
}
