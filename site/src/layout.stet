// Where things are on the screen. Measuring moves a test to Chromium, where a long one is ten times
// slower, so it's behind a port that a test can fake.
import browser
import page { Rect }

pub port Layout {
  box_of(selector: Str) readonly -> Rect?
  are_in_view(selectors: List<Text>) readonly -> Bool
}

pub data BrowserLayout {}

pub BrowserLayout is Layout {
  fn box_of(self, selector: Str) -> Rect? { page.rect(selector) }

  fn are_in_view(self, selectors: List<Text>) -> Bool {
    selectors.all(selector => page.rect(selector) is some(box) and is_in_view(box))
  }
}

// After a pinch, less than the whole window is seen. A browser scrolls by whole pixels, so a box
// that it has brought into view may still be a fraction of one outside.
fn is_in_view(box: Rect) -> Bool {
  seen = window.visual_viewport else panic("a page that's showing has a viewport")
  (x, y) = (box.x - seen.offset_left, box.y - seen.offset_top)
  min(x, y) > -1.0 and x + box.width < seen.width + 1.0 and y + box.height < seen.height + 1.0
}
