import test_tabs { css }
import ../helpers { sample_tab }
import ../layout
import ../rules/links { sample }
import ../rules/share

with test_tabs, layout.Layout = helpers.Unmeasured {}

test "the escape's figures are shown" {
  // It took 769 ticks, with brushes at 134 and 295. From tick 501 on, no dog was after the fox.
  expect sample_tab().texts(css(".figure")) == ["Time 19.2 s", "Brushes 2", "Longest spiral 6.7 s"]
}

test "the zoom buttons cover neither the drawing nor the tools, and still zoom" {
  set_time_limit(120s)
  tab = test_tabs.open_blank_tab()
  tab.add_touch_screen()
  tab.visit("/?escape={share.encode(sample())}")
  for (width, height) in [(320, 568), (844, 390), (1280, 800), (390, 800)] {
    tab.resize(width, height)
    buttons = tab.bounding_box(css(".zoomable-buttons"))
    expect tab.bounding_boxes(css(".board, .tools > *, .legend"))
      .all(box => not box.overlaps(buttons))
    expect not tab.overflows_horizontally(css("html"))
  }

  tab.tap("Zoom in")
  expect tab.is_enabled("Show all")
}

test "after an escape, the last moment is the curves alone, even if the traced dog has a guess" {
  tab = sample_tab()
  tab.click("Trace Dash")
  tab.click("Dash: Cuts off")
  expect tab.count(css(".snapshot")) == 0
  tab.type("Moment", "768")
  expect tab.count(css(".guessed-aim")) == 1
}
