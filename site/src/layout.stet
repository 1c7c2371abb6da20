// Where things are on the screen. Measuring moves a test to Chromium, where a long one is ten times
// slower, so it's behind a port that a test can fake.
import browser
import page { Rect }

pub port Layout {
  box_of(selector: Str) readonly -> Rect?

  // This is asked on every frame of a chase. It's one call, since each one to a fake slows a test.
  survey(selectors: List<Text>) readonly -> Survey
}

// `seen` is the part of the window that shows, which after a pinch is less than the whole.
pub data Survey { seen: Rect, boxes: List<Rect?> }

pub data BrowserLayout {}

pub BrowserLayout is Layout {
  fn box_of(self, selector: Str) -> Rect? { page.rect(selector) }

  fn survey(self, selectors: List<Text>) -> Survey {
    seen = window.visual_viewport else panic("a page that's showing has a viewport")
    Survey {
      seen: Rect {
        x: seen.offset_left,
        y: seen.offset_top,
        width: seen.width,
        height: seen.height,
      },
      boxes: selectors.map(selector => page.rect(selector)),
    }
  }
}
