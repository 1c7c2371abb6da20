import test_tabs { BrowserTab, css, open_tab, wait }
import ../helpers {
  call, curves_of, drawn_curves, escape_from, first_deal_tab, guesses, lose_and_study,
  pause_and_study, spot,
}
import ../layout
import ../rules/links
import ../rules/players

with test_tabs, layout.Layout = helpers.Unmeasured {}

test "a call needs a guess, says what's at stake, and can be thought better of" {
  tab = helpers.running_tab()
  pause_and_study(tab)
  expect tab.is_disabled("Fifi: Call it")
  tab.click("Fifi: Cuts off")
  tab.click("Fifi: Call it")
  for said in ["Call Fifi “Cuts off”?", "outfoxed", "can't win Insight", "can't call Fifi again"] {
    expect tab.has_text(css("dialog"), said)
  }

  // P doesn't set the dogs loose behind the question.
  tab.press("p")
  tab.click("Not yet")
  expect tab.count(css(".called")) == 0 and guesses(tab) == ["", "", "Cuts off", ""]

  tab.press_in("Fifi: Call it", "enter")
  tab.press_in(css("dialog button", text: "Call it"), "enter")
  expect tab.is_focused(css(".poodle .called")) and not tab.is_visible("Fifi: Call it")
}

test "a wrong call says only what the dog doesn't do, is never made again, and loses Insight" {
  set_time_limit(300s)
  tab = first_deal_tab()
  pause_and_study(tab)
  call(tab, "Domino", "Copies")
  expect tab.texts(css(".called")) == ["Doesn't copy"] and guesses(tab) == ["", "", "", ""]
  tab.click("Keep running")
  expect tab.texts(css(".pack .dalmatian .called")) == ["Doesn't copy"]
  expect tab.count(css(".aim, .stars")) == 0
  lose_and_study(tab)
  tab.click("Try again")
  pause_and_study(tab)
  expect tab.is_visible("Dash: Call it") and not tab.is_visible("Domino: Call it")

  escape_from(tab, :green)
  tab.reload()
  expect tab.is_disabled("Domino: Copies") and tab.count(css(".choices [disabled]")) == 1
  helpers.check_answers(tab, links.green_habits)
  expect tab.is_visible("You named 4 of 4") and tab.is_visible("Insight: not this time")
  expect tab.count(css("nav .ribbon-escape.won")) == 1
    and tab.count(css(".ribbon-insight.won")) == 0
}

test "a right call and a guess are both filled in after an escape, until a new deal" {
  set_time_limit(300s)
  tab = first_deal_tab()
  pause_and_study(tab)
  call(tab, "Dash", "Runs straight")
  tab.click("Fifi: Cuts off")
  tab.click("Keep running")
  expect tab.texts(css(".pack .greyhound .called")) == ["Outfoxed: Runs straight"]
  expect tab.count(css(".aim, .stars")) == 2
    and tab.count(css(".greyhound .aim, .greyhound .stars")) == 2
  lose_and_study(tab)

  escape_from(tab, :green)
  expect guesses(tab) == ["Runs straight", "", "Cuts off", ""]
    and not tab.is_visible("Fifi: Call it")
  expect tab.count(css(".greyhound .choices [disabled]")) == 4
  expect ["Domino", "Fifi", "Biscuit"].all(dog => tab.is_disabled("{dog}: Runs straight"))
  tab.click("Fifi: Copies")
  expect guesses(tab) == ["Runs straight", "", "Copies", ""]
  for choice in ["Domino: Aims ahead", "Fifi: Cuts off", "Biscuit: Copies"] { tab.click(choice) }
  tab.click("Check my answers")
  expect tab.is_visible("You named 4 of 4") and tab.count(css("nav .ribbon-insight.won")) == 1

  tab.click("Deal again here")
  expect tab.count(css(".aim, .stars")) == 0
  tab.click("Run!")
  pause_and_study(tab)
  expect guesses(tab) == ["", "", "", ""] and tab.count(css(".called, .choices [disabled]")) == 0
}

// Plays these ticks of `players.outfoxing_fifi` by the keys. No frame is as long as a tick.
fn follow_route(tab: BrowserTab, from: Int, to: Int) {
  route = curves_of(players.outfoxing_fifi())[0]
  tab.set_frame_rate(50)
  for tick in from..to {
    while tab.count(css(".lawn .fox")) == 1
        and helpers.points(tab, ".fox-trail .trail").last() == route[tick] {
      helpers.steer(tab, players.on_route(tick), time: 20ms)
    }
  }
}

test "a reload and a link both draw a chase with a call in it, and only the reload shows calls" {
  set_time_limit(300s)
  (tab, run) = (first_deal_tab(), players.outfoxing_fifi())
  pause_and_study(tab)
  tab.click("Try again")
  follow_route(tab, 0, players.fifi_called_at)
  pause_and_study(tab)

  // The wrong call is of the habit that the right one then takes.
  call(tab, "Biscuit", "Cuts off")
  call(tab, "Fifi", "Cuts off")
  tab.click("Biscuit: Aims ahead")
  tab.click("Keep running")
  follow_route(tab, players.fifi_called_at, 541)

  // The fox has just crossed her fan.
  expect tab.count(css(".poodle.after-fox, .poodle.callout, .poodle .double-take")) == 0
  follow_route(tab, 541, run.chase.ticks)

  for _ in 0..3 {
    expect drawn_curves(tab) == curves_of(run)
    expect tab.texts(css(".called")) == ["Outfoxed: Cuts off", "Doesn't cut off"]
    expect guesses(tab) == ["", "", "Cuts off", "Aims ahead"]
    tab.reload()
  }

  // Her aim is drawn all through the replay, and her stars from the moment of the call.
  tab.click("Trace Dash")
  for (moment, stars) in [("439", 0), ("440", 1)] {
    tab.type("Moment", moment)
    expect tab.count(css(".aim")) == 1 and tab.count(css(".poodle .aim")) == 1
    expect tab.count(css(".stars")) == stars and tab.count(css(".poodle .stars")) == stars
  }

  tab.click("Copy link")
  expect (tab.copied() else "").ends_with("/?escape={links.with_call}")
  tab.visit("/?escape={links.with_call}")
  for opened in [tab, open_tab("/?escape={links.with_call}", browser: "friend")] {
    expect drawn_curves(opened) == curves_of(run) and guesses(opened) == ["", "", "", ""]
    opened.type("Moment", "540")
    expect opened.count(css(".called, .aim, .stars, .choices [disabled]")) == 0
  }
}

test "with all four outfoxed, four aims are drawn, and an unsteered fox is caught just as before" {
  set_time_limit(120s)
  tab = first_deal_tab()
  lose_and_study(tab)
  first_try = drawn_curves(tab)
  for i, breed in Breed.all { call(tab, breed.dog_name, links.green_habits[i]) }
  tab.click("Trace Dash")
  tab.type("Moment", "0")
  expect tab.count(css(".aim")) == 4 and tab.count(css(".guessed-aim")) == 0

  tab.click("Try again")
  expect tab.texts(css(".chasing")) == List.filled(4, "Chasing you")
  expect Breed.all.map(breed => spot(tab, ".{breed.name} .aim"))
    == [[400.0, 320.0], [640.0, 320.0], [547.0, 221.0], [196.0, 543.0]]
  wait(3s)
  expect spot(tab, ".greyhound .aim") == spot(tab, ".fox") and spot(tab, ".fox")[0] > 600.0
  for breed in Breed.all {
    expect spot(tab, ".{breed.name} .stars") == spot(tab, ".dog.{breed.name}")
  }

  wait(10s)
  expect tab.is_visible("Fifi got the ball back")
  tab.click("Study the tracks")
  expect drawn_curves(tab) == first_try and tab.attribute("Moment", "max") == "326"
}

test "in every deal, the page says the same things but for whether the call was right" {
  set_time_limit(300s)
  tab = helpers.muted_tab()
  var deals = Set<Int>(), before = Set<Text>(), after = Set<(Bool, Text)>()
  while deals.size < 24 {
    tab.click("Puppy Green, 0 rosettes")
    deal = helpers.watch_deal(tab)
    if deals.has(deal) { continue }
    deals.add(deal)
    pause_and_study(tab)
    helpers.name_habits(tab, links.green_habits)
    tab.click("Trace Fifi")
    tab.type("Moment", "0")
    before.add(tab.screen())
    call(tab, "Dash", "Runs straight")

    // Dash runs straight in every fourth deal.
    is_right = deal % 4 == 0
    expect tab.count(css(".aim")) == if is_right { 1 } else { 0 }
    expect spot(tab, ".guessed-aim") == [547.0, 221.0]
    studying = tab.screen()
    tab.click("Keep running")
    after.add((is_right, studying + tab.screen()))
  }

  expect before.size == 1 and after.size == 2
}

test "Enter pressed twice makes no call, and the keys alone can then make one" {
  tab = helpers.running_tab()
  pause_and_study(tab)
  tab.press_in("Fifi: Runs straight", "enter")
  for key in ["shift+tab", "enter", "enter"] { tab.press(key) }
  expect tab.count(css(".called")) == 0 and tab.is_focused("Fifi: Call it")
  for key in ["enter", "tab", "enter"] { tab.press(key) }
  expect tab.is_focused(css(".poodle .called"))
}
