// Keeping the clock and the park in view during a chase. These all need Chromium's layout.
import test_tabs { BrowserTab, css, wait }
import ./helpers { is_in_view, muted_tab }

with test_tabs

fn running_tab_of(width: Int, height: Int) -> BrowserTab {
  tab = muted_tab()
  tab.resize(width, height)
  tab.click("Run!")
  wait(1500ms)
  tab
}

fn is_running(tab: BrowserTab) -> Bool { tab.is_enabled("Pause") }

fn shows_park(tab: BrowserTab, width: Int, height: Int) -> Bool {
  is_in_view(tab, "svg.lawn", width, height) and is_in_view(tab, ".clock", width, height)
}

test "the keys and the wheel scroll a paused page, and neither scroll nor pause a chase" {
  set_time_limit(120s)
  (width, height) = each((900, 600), (960, 950))
  tab = running_tab_of(width, height)
  for key in ["space", "pagedown", "end", "home"] {
    tab.press(key)
    wait(200ms)
    expect shows_park(tab, width, height) and is_running(tab)
  }

  for turn in [600.0, -600.0] {
    tab.scroll_by(css(".board"), 0.0, turn)
    wait(200ms)
    expect shows_park(tab, width, height) and is_running(tab)
  }

  tab.press("p")
  tab.scroll_by(css(".notice"), 0.0, 2000.0)
  wait(200ms)
  expect is_in_view(tab, "aside > .bar:nth-of-type(2)", width, height)
  expect not shows_park(tab, width, height)
  tab.press("p")
  wait(100ms)
  expect shows_park(tab, width, height) and is_running(tab)
}

test "turning a phone or shrinking a window leaves the chase running, and in view" {
  set_time_limit(120s)
  (before, (width, height)) = each(((390, 664), (844, 340)), ((1280, 800), (900, 600)))
  tab = running_tab_of(before.0, before.1)
  tab.resize(width, height)
  wait(100ms)
  expect shows_park(tab, width, height) and is_running(tab)
}
