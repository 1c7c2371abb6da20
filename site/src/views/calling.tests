import test_tabs { BrowserTab, css, open_tab, wait }
import ../helpers {
  call, curves_of, drawn_curves, escape_from, first_deal_tab, guesses, lose_and_study,
  pause_and_study,
}
import ../rules/links
import ../rules/players

with test_tabs

fn try_again_and_escape(tab: BrowserTab) {
  escape_from(tab, :green)
  expect tab.is_visible("Escaped from Puppy Green")
}

test "a call needs a guess, says what's at stake, and can be thought better of" {
  tab = helpers.running_tab()
  pause_and_study(tab)
  expect tab.is_disabled("Fifi: Call it")
  tab.click("Fifi: Cuts off")
  tab.click("Fifi: Call it")
  for said in ["Call Fifi “Cuts off”?", "outfoxed", "can't win Insight", "can't call Fifi again"] {
    expect tab.has_text(css("dialog"), said)
  }

  // P doesn't set the dogs loose behind the question.
  tab.press("p")
  tab.click("Not yet")
  expect tab.count(css(".called")) == 0 and guesses(tab) == ["", "", "Cuts off", ""]

  tab.press_in("Fifi: Call it", "enter")
  tab.press_in(css("dialog button", text: "Call it"), "enter")
  expect tab.is_focused(css(".poodle .called")) and not tab.is_visible("Fifi: Call it")
}

test "a wrong call says only what the dog doesn't do, is never made again, and loses Insight" {
  set_time_limit(300s)
  tab = first_deal_tab()
  pause_and_study(tab)
  call(tab, "Domino", "Copies")
  expect tab.texts(css(".called")) == ["Doesn't copy"] and guesses(tab) == ["", "", "", ""]
  tab.click("Keep running")
  expect tab.texts(css(".pack .dalmatian .called")) == ["Doesn't copy"]
  lose_and_study(tab)
  tab.click("Try again")
  pause_and_study(tab)
  expect tab.is_visible("Dash: Call it") and not tab.is_visible("Domino: Call it")

  try_again_and_escape(tab)
  tab.reload()
  expect tab.is_disabled("Domino: Copies") and tab.count(css(".choices [disabled]")) == 1
  for choice in ["Dash: Runs straight", "Domino: Aims ahead", "Fifi: Cuts off", "Biscuit: Copies"] {
    tab.click(choice)
  }

  tab.click("Check my answers")
  expect tab.is_visible("You named 4 of 4") and tab.is_visible("Insight: not this time")
  expect tab.count(css("nav .ribbon-escape.won")) == 1
    and tab.count(css(".ribbon-insight.won")) == 0
}

test "a right call and a guess are both filled in after an escape, until a new deal" {
  set_time_limit(300s)
  tab = first_deal_tab()
  pause_and_study(tab)
  call(tab, "Dash", "Runs straight")
  tab.click("Fifi: Cuts off")
  tab.click("Keep running")
  expect tab.texts(css(".pack .greyhound .called")) == ["Outfoxed: Runs straight"]
  lose_and_study(tab)

  try_again_and_escape(tab)
  expect guesses(tab) == ["Runs straight", "", "Cuts off", ""]
    and not tab.is_visible("Fifi: Call it")
  expect tab.count(css(".greyhound .choices [disabled]")) == 4
  expect ["Domino", "Fifi", "Biscuit"].all(dog => tab.is_disabled("{dog}: Runs straight"))
  tab.click("Fifi: Copies")
  expect guesses(tab) == ["Runs straight", "", "Copies", ""]
  for choice in ["Domino: Aims ahead", "Fifi: Cuts off", "Biscuit: Copies"] { tab.click(choice) }
  tab.click("Check my answers")
  expect tab.is_visible("You named 4 of 4") and tab.count(css("nav .ribbon-insight.won")) == 1

  tab.click("Deal again here")
  tab.click("Run!")
  pause_and_study(tab)
  expect guesses(tab) == ["", "", "", ""] and tab.count(css(".called, .choices [disabled]")) == 0
}

// Plays these ticks of `players.outfoxing_fifi` by the keys. No frame is as long as a tick.
fn follow_route(tab: BrowserTab, from: Int, to: Int) {
  route = curves_of(players.outfoxing_fifi())[0]
  tab.set_frame_rate(50)
  for tick in from..to {
    while tab.count(css(".lawn .fox")) == 1
        and helpers.points(tab, ".fox-trail .trail").last() == route[tick] {
      helpers.steer(tab, players.on_route(tick), time: 20ms)
    }
  }
}

test "a reload and a link both draw a chase with a call in it, and only the reload shows calls" {
  set_time_limit(300s)
  (tab, run) = (first_deal_tab(), players.outfoxing_fifi())
  pause_and_study(tab)
  tab.click("Try again")
  follow_route(tab, 0, players.fifi_called_at)
  pause_and_study(tab)

  // The wrong call is of the habit that the right one then takes.
  call(tab, "Biscuit", "Cuts off")
  call(tab, "Fifi", "Cuts off")
  tab.click("Biscuit: Aims ahead")
  tab.click("Keep running")
  follow_route(tab, players.fifi_called_at, 541)

  // The fox has just crossed her fan.
  expect tab.count(css(".poodle.after-fox, .poodle.callout, .poodle .double-take")) == 0
  follow_route(tab, 541, run.chase.ticks)

  for _ in 0..3 {
    expect drawn_curves(tab) == curves_of(run)
    expect tab.texts(css(".called")) == ["Outfoxed: Cuts off", "Doesn't cut off"]
    expect guesses(tab) == ["", "", "Cuts off", "Aims ahead"]
    tab.reload()
  }

  tab.click("Copy link")
  expect (tab.copied() else "").ends_with("/?escape={links.with_call}")
  tab.visit("/?escape={links.with_call}")
  for opened in [tab, open_tab("/?escape={links.with_call}", browser: "friend")] {
    expect drawn_curves(opened) == curves_of(run) and guesses(opened) == ["", "", "", ""]
    opened.type("Moment", "540")
    expect opened.count(css(".called, .aim, .choices [disabled]")) == 0
  }
}

test "an escape that was kept before there were calls still comes back" {
  tab = open_tab("/")
  kept = `{"code":"CODE","guesses":["mimic",null,null,null],"is_checked":false}`
  tab.store(:session, "escape", kept.replace("CODE", links.second[0]))
  tab.reload()
  expect guesses(tab) == ["Copies", "", "", ""] and tab.count(css(".called")) == 0
}
