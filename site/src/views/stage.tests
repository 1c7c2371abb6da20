import test_tabs
import ../helpers
import ../layout

with test_tabs, layout.Layout = helpers.Unmeasured {}

test "on a phone, each card fits over the park" {
  set_time_limit(120s)
  tab = helpers.muted_tab()
  for button in ["Run!", "Keep running", "Try again"] {
    for (width, height) in [(320, 568), (390, 660), (568, 320), (844, 340)] {
      tab.resize(width, height)
      expect helpers.is_inside(tab, ".notice", ".stage")
    }

    tab.click(button)
    if button == "Run!" { tab.click("Pause") }
    if button == "Keep running" {
      expect test_tabs.becomes_true(120s, () => tab.is_visible("Try again"))
    }
  }
}
