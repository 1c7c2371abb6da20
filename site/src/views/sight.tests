// Keeping the clock and the park in view during a chase. These all need Chromium's layout.
import random
import test_tabs { BrowserTab, css, wait }
import ../helpers { is_in_view, muted_tab, pause_and_study }
import ../layout

with test_tabs

fn running_tab_of(width: Int, height: Int) -> BrowserTab {
  tab = muted_tab()
  tab.resize(width, height)
  tab.click("Run!")
  wait(1500ms)
  tab
}

fn is_running(tab: BrowserTab) -> Bool { tab.is_enabled("Pause") }

fn shows_park(tab: BrowserTab, width: Int, height: Int) -> Bool {
  is_in_view(tab, "svg.lawn", width, height) and is_in_view(tab, ".clock", width, height)
}

test "in a window of any shape, a chase has the whole park and its clock in view" {
  set_time_limit(300s)
  tab = helpers.running_tab()
  for width in [280, 360, 430, 568, 640, 641, 844, 1019, 1020, 1920] {
    for height in [260, 340, 430, 560, 640, 720, 850, 1200] {
      tab.press("p")
      tab.resize(width, height)
      tab.press("p")
      wait(100ms)
      expect shows_park(tab, width, height) and is_running(tab)

      // It doesn't fit just by being tiny.
      lawn = tab.bounding_box(css("svg.lawn"))
      expect lawn.width > 0.6 * F64(width) or lawn.height > 0.75 * F64(height)
    }
  }
}

test "the keys and the wheel scroll a paused page, and neither scroll nor pause a chase" {
  set_time_limit(120s)
  (width, height) = each((900, 600), (960, 950))
  tab = running_tab_of(width, height)
  for key in ["space", "pagedown", "end", "home"] {
    tab.press(key)
    wait(200ms)
    expect shows_park(tab, width, height) and is_running(tab)
  }

  for turn in [600.0, -600.0] {
    tab.scroll_by(css(".board"), 0.0, turn)
    wait(200ms)
    expect shows_park(tab, width, height) and is_running(tab)
  }

  tab.press("p")
  tab.scroll_by(css(".notice"), 0.0, 2000.0)
  wait(200ms)
  expect is_in_view(tab, "aside > .bar:nth-of-type(2)", width, height)
  expect not shows_park(tab, width, height)
  tab.press("p")
  wait(100ms)
  expect shows_park(tab, width, height) and is_running(tab)
}

test "in a low window, a chase resumes in view from the foot of the cards beside it" {
  set_time_limit(120s)
  tab = running_tab_of(1280, 500)
  tab.press("p")
  tab.scroll_by(css(".notice"), 0.0, 2000.0)
  tab.press("p")
  wait(100ms)
  expect shows_park(tab, 1280, 500) and is_running(tab)
}

test "turning a phone or shrinking a window leaves the chase running, and in view" {
  set_time_limit(120s)
  (before, (width, height)) = each(((390, 664), (844, 340)), ((1280, 800), (900, 600)))
  tab = running_tab_of(before.0, before.1)
  tab.resize(width, height)
  wait(100ms)
  expect shows_park(tab, width, height) and is_running(tab)
}

// Two fingers spread over an element, and stay down, since a test's zoom ends when they lift.
fn pinch(tab: BrowserTab, target: Str) {
  tab.finger_down(target, 60.0, 20.0)
  tab.finger_down(target, 80.0, 20.0, finger: 2)
  tab.finger_move(target, 240.0, 20.0, finger: 2)
}

fn lift_fingers(tab: BrowserTab) {
  for finger in [1, 2] { tab.finger_up(finger: finger) }
}

type Nudge = key | wheel | swipe | pinch | focus | resize | pause

test "whatever is done to the window, a chase is never running with anything out of view" {
  set_time_limit(300s)
  var rng = random.new(each(1, 2, 3)), width = 900, height = 600, seen = Set<Nudge>()
  tab = running_tab_of(width, height)
  for _ in 0..70 {
    if tab.is_visible("Try again") { tab.click("Try again") }
    (nudge, was_running) = (Nudge.all[rng.below(Nudge.all.size)], is_running(tab))
    match nudge {
      :key => if was_running {
        tab.press(["space", "pagedown", "pageup", "end", "home", "ctrl+end"][rng.below(6)])
      }
      :wheel => tab.scroll_by(css("#play .bar"), 0.0, F64(rng.below(1200) - 600))
      :swipe => {
        scrolled = -tab.bounding_box(css(".page")).y
        tab.finger_down(css(".page"), 5.0, scrolled + F64(5 + rng.below(250)))
        tab.finger_move(css(".page"), 5.0, scrolled + F64(5 + rng.below(250)))
      }
      :pinch => if was_running { pinch(tab, css("#play .bar")) }
      :focus => tab.focus("Mute")
      :resize => {
        width = [320, 390, 640, 844, 900, 1019, 1280][rng.below(7)]
        height = 260 + rng.below(700)
        tab.resize(width, height)
      }
      :pause => tab.press("p")
    }

    wait(100ms)
    if not tab.is_visible("Try again") {
      expect is_running(tab) == (was_running != (nudge == :pause))
    }

    if is_running(tab) {
      expect shows_park(tab, width, height)
      seen.add(nudge)
    }

    if nudge == :swipe { tab.finger_up() }
    if nudge == :pinch and was_running { lift_fingers(tab) }
  }

  expect seen.size == Nudge.all.size
}

const no_room = "Part of the park was out of view. Zoom out, or make the window larger."

test "a chase won't run while the page is zoomed in on part of the park, and says why" {
  set_time_limit(120s)
  tab = running_tab_of(390, 664)
  tab.press("p")
  pinch(tab, css("#play .bar"))
  tab.press("p")
  wait(100ms)
  expect not is_running(tab) and tab.is_visible(no_room)
  lift_fingers(tab)
  tab.press("p")
  wait(100ms)
  expect is_running(tab) and shows_park(tab, 390, 664)
  tab.press("p")
  expect tab.texts(css(".notice p")) == ["The dogs are getting their breath back."]
}

test "a window that's too small for the park pauses the chase, and says why" {
  set_time_limit(120s)
  tab = running_tab_of(390, 664)
  tab.resize(150, 200)
  wait(100ms)
  expect not is_running(tab) and tab.is_visible(no_room)
}

// In these two the page is told that all is in view, so starting a chase has to be enough.
test "on a phone, the whole park is in view after studying"
    with layout.Layout = helpers.Unmeasured {} {
  set_time_limit(120s)
  tab = helpers.running_tab()
  for (width, height) in [(320, 480), (390, 660), (844, 340)] {
    tab.resize(width, height)
    for way_back in ["Keep running", "Try again"] {
      pause_and_study(tab)
      tab.click("Biscuit: Copies")
      tab.click(way_back)
      wait(100ms)
      expect is_in_view(tab, "svg.lawn", width, height)
      expect is_in_view(tab, ".clock", width, height)
    }
  }
}

test "the way out is in view in half of a laptop's screen"
    with layout.Layout = helpers.Unmeasured {} {
  tab = muted_tab()
  tab.resize(640, 720)
  tab.click("Run!")
  wait(1s)
  expect is_in_view(tab, ".gate:nth-of-type(5)", 640, 720)
}
