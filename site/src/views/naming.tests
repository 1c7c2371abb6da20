// A second press where "Check my answers" was. These need Chromium's layout.
import test_tabs { BrowserTab, css, wait }
import ../helpers { keep_escape, name_habits }
import ../rules/links

with test_tabs

const first_deal: List<Text> = ["Runs straight", "Aims ahead", "Cuts off", "Copies"]

// Clicks or taps whatever is at this point of the window.
fn press_at(tab: BrowserTab, x: F64, y: F64, is_tap: Bool) {
  whole = tab.bounding_box(css("html"))
  if is_tap {
    tab.finger_down(css("html"), x - whole.x, y - whole.y)
    tab.finger_up()
  } else {
    tab.point_at(css("html"), x - whole.x, y - whole.y)
    tab.pointer_down()
    tab.pointer_up()
  }
}

test "pressing the same spot again leaves the answers showing, and going on later asks nothing" {
  set_time_limit(120s)
  (width, is_tap) = each((1280, false), (390, true))
  tab = test_tabs.open_tab("/")
  tab.resize(width, 800)
  keep_escape(tab, links.green)
  name_habits(tab, first_deal)
  tab.hover("Check my answers")
  button = tab.bounding_box("Check my answers")
  for _ in 0..3 {
    press_at(tab, button.x + button.width / 2.0, button.y + button.height / 2.0, is_tap)
    expect tab.is_visible("You named 4 of 4")
    wait(600ms)
  }

  wait(1400ms)
  tab.click("On to Blossom Walk")
  expect tab.is_visible("Run!") and tab.texts(css("#play .bar h2")) == ["Blossom Walk"]
}
