// Helpers for the page tests, which know only what the page shows.
import test_tabs { BrowserTab, css, open_tab, wait }
import ./rules/geometry { Heading, Point }
import ./rules/runners { Body }

// A tab in which the countdown has just ended.
pub fn running_tab() -> BrowserTab {
  tab = open_tab("/")
  tab.set_frame_rate(20)
  tab.click("Run!")
  wait(1500ms)
  tab
}

// The numbers in an attribute, such as a path or a transform.
pub fn numbers(tab: BrowserTab, selector: Str, attribute: Str) -> List<F64> {
  text = tab.attribute(css(selector), attribute) else panic("the attribute is missing")
  text.replace("(", " ").replace(")", " ").split(' ').list().filter_map(word => word.to_float())
}

pub fn point_of(x: F64, y: F64) -> Point {
  Point { x: (x * 100.0).round().to_int_clamped(), y: (y * 100.0).round().to_int_clamped() }
}

pub fn drawn(tab: BrowserTab, selector: Str) -> Body {
  [x, y, heading] = numbers(tab, selector, "transform") else panic("that isn't a runner")
  Body { position: point_of(x, y), heading: heading.to_int_clamped(0, 359) }
}

// Holds the arrow keys that are nearest to a heading, for two frames.
pub fn steer(tab: BrowserTab, heading: Heading) {
  arrows = [("right", 0), ("down", 90), ("left", 180), ("up", 270)]
  held = arrows.filter(((_, way)) => geometry.angle_between(way, heading) < 68)
  for (key, _) in held { tab.key_down(key) }
  wait(100ms)
  for (key, _) in held { tab.key_up(key) }
}
