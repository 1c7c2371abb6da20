// Helpers for the page tests, which know only what the page shows.
import test_tabs { BrowserTab, css, open_tab, wait }
import ./rules/geometry { Heading, Point }
import ./rules/park { Park }
import ./rules/players
import ./rules/runners { Body, Breed }

// Sound needs Chromium, where a long test is ten times slower.
pub fn muted_tab() -> BrowserTab {
  tab = open_tab("/")
  tab.set_frame_rate(20)
  tab.click("Mute")
  tab
}

// A tab in which the countdown has just ended.
pub fn running_tab() -> BrowserTab {
  tab = muted_tab()
  tab.click("Run!")
  wait(1500ms)
  tab
}

// The numbers in an attribute, such as a path or a transform.
pub fn numbers(tab: BrowserTab, selector: Str, attribute: Str) -> List<F64> {
  text = tab.attribute(css(selector), attribute) else panic("the attribute is missing")
  text.replace("(", " ").replace(")", " ").split(' ').list().filter_map(word => word.to_float())
}

pub fn point_of(x: F64, y: F64) -> Point {
  Point { x: (x * 100.0).round().to_int_clamped(), y: (y * 100.0).round().to_int_clamped() }
}

pub fn points(tab: BrowserTab, path: Str) -> List<Point> {
  all = numbers(tab, path, "d")
  List.filled_by(all.size / 2, i => point_of(all[2 * i], all[2 * i + 1]))
}

pub fn drawn(tab: BrowserTab, selector: Str) -> Body {
  [x, y, heading] = numbers(tab, selector, "transform") else panic("that isn't a runner")
  Body { position: point_of(x, y), heading: heading.to_int_clamped(0, 359) }
}

// Holds the arrow keys that are nearest to a heading, for two frames.
pub fn steer(tab: BrowserTab, heading: Heading) {
  arrows = [("right", 0), ("down", 90), ("left", 180), ("up", 270)]
  held = arrows.filter(((_, way)) => geometry.angle_between(way, heading) < 68)
  for (key, _) in held { tab.key_down(key) }
  wait(100ms)
  for (key, _) in held { tab.key_up(key) }
}

// Plays by what's on the screen, for this many tenths of a second or until the chase stops.
pub fn play(tab: BrowserTab, place: Park, tenths: Int, nerve: u8 = 75) {
  gates = place.course().gates
  for _ in 0..tenths {
    if tab.count(css(".stage.moving")) == 0 { return }
    chasers = Breed.all
      .map(breed => ".after-fox.dog.{breed.name}")
      .filter(dog => tab.count(css(dog)) == 1)
      .map(dog => drawn(tab, dog))
    gate = gates[tab.count(css(".gate.passed"))]
    steer(tab, players.dodge(drawn(tab, ".fox"), chasers, gate, nerve: nerve))
  }
}

pub fn is_inside(tab: BrowserTab, part: Str, whole: Str) -> Bool {
  (inner, outer) = (tab.bounding_box(css(part)), tab.bounding_box(css(whole)))
  inner.x >= outer.x
    and inner.y >= outer.y
    and inner.x + inner.width <= outer.x + outer.width
    and inner.y + inner.height <= outer.y + outer.height
}
