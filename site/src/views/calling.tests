import test_tabs { BrowserTab, css, wait }
import ../helpers { call, escape_from, first_deal_tab, guesses, lose_and_study, pause_and_study }

with test_tabs

fn try_again_and_escape(tab: BrowserTab) {
  escape_from(tab, :green)
  expect tab.is_visible("Escaped from Puppy Green")
}

test "a call needs a guess, says what's at stake, and can be thought better of" {
  tab = helpers.running_tab()
  pause_and_study(tab)
  expect tab.is_disabled("Fifi: Call it")
  tab.click("Fifi: Cuts off")
  tab.click("Fifi: Call it")
  for said in ["Call Fifi “Cuts off”?", "outfoxed", "can't win Insight", "can't call Fifi again"] {
    expect tab.has_text(css("dialog"), said)
  }

  // P doesn't set the dogs loose behind the question.
  tab.press("p")
  tab.click("Not yet")
  expect tab.count(css(".called")) == 0 and guesses(tab) == ["", "", "Cuts off", ""]

  tab.press_in("Fifi: Call it", "enter")
  tab.press_in(css("dialog button", text: "Call it"), "enter")
  expect tab.is_focused(css(".poodle .called")) and not tab.is_visible("Fifi: Call it")
}

test "a wrong call says only what the dog doesn't do, is never made again, and loses Insight" {
  set_time_limit(300s)
  tab = first_deal_tab()
  pause_and_study(tab)
  call(tab, "Domino", "Copies")
  expect tab.texts(css(".called")) == ["Doesn't copy"] and guesses(tab) == ["", "", "", ""]
  tab.click("Keep running")
  expect tab.texts(css(".pack .dalmatian .called")) == ["Doesn't copy"]
  lose_and_study(tab)
  tab.click("Try again")
  pause_and_study(tab)
  expect tab.is_visible("Dash: Call it") and not tab.is_visible("Domino: Call it")

  try_again_and_escape(tab)
  expect tab.is_disabled("Domino: Copies") and tab.count(css(".choices [disabled]")) == 1
  for choice in ["Dash: Runs straight", "Domino: Aims ahead", "Fifi: Cuts off", "Biscuit: Copies"] {
    tab.click(choice)
  }

  tab.click("Check my answers")
  expect tab.is_visible("You named 4 of 4") and tab.is_visible("Insight: not this time")
  expect tab.count(css("nav .ribbon-escape.won")) == 1
    and tab.count(css(".ribbon-insight.won")) == 0
}

test "a right call and a guess are both filled in after an escape, until a new deal" {
  set_time_limit(300s)
  tab = first_deal_tab()
  pause_and_study(tab)
  call(tab, "Dash", "Runs straight")
  tab.click("Fifi: Cuts off")
  tab.click("Keep running")
  expect tab.texts(css(".pack .greyhound .called")) == ["Outfoxed: Runs straight"]
  lose_and_study(tab)

  try_again_and_escape(tab)
  expect guesses(tab) == ["Runs straight", "", "Cuts off", ""]
    and not tab.is_visible("Fifi: Call it")
  expect tab.count(css(".greyhound .choices [disabled]")) == 4
  expect ["Domino", "Fifi", "Biscuit"].all(dog => tab.is_disabled("{dog}: Runs straight"))
  tab.click("Fifi: Copies")
  expect guesses(tab) == ["Runs straight", "", "Copies", ""]
  for choice in ["Domino: Aims ahead", "Fifi: Cuts off", "Biscuit: Copies"] { tab.click(choice) }
  tab.click("Check my answers")
  expect tab.is_visible("You named 4 of 4") and tab.count(css("nav .ribbon-insight.won")) == 1

  tab.click("Deal again here")
  tab.click("Run!")
  pause_and_study(tab)
  expect guesses(tab) == ["", "", "", ""] and tab.count(css(".called, .choices [disabled]")) == 0
}
