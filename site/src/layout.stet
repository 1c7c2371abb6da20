// Where things are on the screen. Measuring moves a test to Chromium, where a long one is ten times
// slower, so it's behind a port that a test can fake.
import browser
import page { Rect }

pub port Layout {
  box_of(selector: Str) readonly -> Rect?

  // The part of the window that's seen, which after a pinch is less than the whole.
  seen_box() readonly -> Rect
}

pub data BrowserLayout {}

pub BrowserLayout is Layout {
  fn box_of(self, selector: Str) -> Rect? { page.rect(selector) }

  fn seen_box(self) -> Rect {
    seen = window.visual_viewport else panic("a page that's showing has a viewport")
    Rect { x: seen.offset_left, y: seen.offset_top, width: seen.width, height: seen.height }
  }
}
