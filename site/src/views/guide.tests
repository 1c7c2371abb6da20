import test_tabs { css, open_tab }
import ../helpers
import ../layout

with test_tabs, layout.Layout = helpers.Unmeasured {}

test "the guide describes each habit rightly" {
  expect open_tab("/").texts(css(".habits b, .habits small")) == [
    "Runs straight",
    "Its nose points right at its target.",
    "Aims ahead",
    "It heads for where its target will be.",
    "Cuts off",
    "It gets between its target and the next gate.",
    "Copies",
    "It runs the same way as whoever is closest.",
  ]
}
