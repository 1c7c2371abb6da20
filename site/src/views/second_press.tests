// A second press where "Check my answers" was. These need Chromium's layout.
import random
import test_tabs { BrowserTab, css, wait }
import ../helpers { name_habits, plant_escape }
import ../rules/links { green_habits }

with test_tabs

// Clicks or taps whatever is at this point of the window.
fn press_at(tab: BrowserTab, x: F64, y: F64, is_tap: Bool) {
  whole = tab.bounding_box(css("html"))
  if is_tap {
    tab.finger_down(css("html"), x - whole.x, y - whole.y)
    tab.finger_up()
  } else {
    tab.point_at(css("html"), x - whole.x, y - whole.y)
    tab.pointer_down()
    tab.pointer_up()
  }
}

test "pressing the same spot again leaves the answers showing, and going on later asks nothing" {
  set_time_limit(120s)
  (width, is_tap) = each((1280, false), (390, true))
  tab = test_tabs.open_tab("/")
  tab.resize(width, 800)
  plant_escape(tab, links.green)
  name_habits(tab, green_habits)
  tab.hover("Check my answers")
  button = tab.bounding_box("Check my answers")
  for _ in 0..3 {
    press_at(tab, button.x + button.width / 2.0, button.y + button.height / 2.0, is_tap)
    expect tab.is_visible("You named 4 of 4")
    wait(600ms)
  }

  wait(1400ms)
  tab.click("On to Blossom Walk")
  expect tab.is_visible("Run!") and tab.texts(css("#play .bar h2")) == ["Blossom Walk"]
}

// What's on the page, how far it's scrolled, and what it has saved.
fn page_state(tab: BrowserTab) -> (Text, F64, Text?, Int) {
  scrolled = tab.bounding_box(css("html")).y
  (tab.screen(), scrolled, tab.stored(:session, "escape"), tab.downloads().size)
}

test "in any window, whatever has come under the spot, pressing it again changes nothing" {
  set_time_limit(300s)
  var rng = random.new(1)
  for width in [320, 390, 844, 1280] {
    for height in [260, 340, 560, 800] {
      tab = test_tabs.open_tab("/")
      tab.resize(width, height)
      code = [links.green, links.moon][rng.below(2)]
      if rng.below(3) == 0 { tab.visit("/?escape={code}") } else { plant_escape(tab, code) }
      name_habits(tab, green_habits)

      // Otherwise Stet may take the check for the second half of a double press on the last guess.
      wait(1s)
      tab.hover("Check my answers")
      button = tab.bounding_box("Check my answers")
      x = button.x + button.width * (0.05 + 0.9 * rng.float())
      y = button.y + button.height * (0.1 + 0.8 * rng.float())
      is_tap = rng.below(2) == 0
      press_at(tab, x, y, is_tap)
      expect tab.count(css(".answer")) == 4
      checked = page_state(tab)
      for delay in [100ms, 500ms, 600ms, 290ms] {
        wait(delay)
        press_at(tab, x + F64(rng.below(7) - 3), y + F64(rng.below(7) - 3), is_tap)
        expect page_state(tab) == checked
      }

      tab.close()
    }
  }
}

test "a checked escape can be left at once by another spot, or by the keys" {
  tab = helpers.planted_escape_tab(links.green)
  helpers.check_answers(tab, green_habits)
  if each(true, false) {
    tab.click("Blossom Walk, 0 rosettes")
  } else {
    tab.press_in("On to Blossom Walk", "enter")
  }

  expect tab.is_visible("Run!") and tab.texts(css("#play .bar h2")) == ["Blossom Walk"]
}
