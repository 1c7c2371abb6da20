import test_tabs { css, open_tab }
import ../helpers
import ../layout

with test_tabs, layout.Layout = helpers.Unmeasured {}

test "the cards describe each breed rightly" {
  expect open_tab("/").texts(css(".pack small")) == [
    "Greyhound: fastest, with the widest turns",
    "Dalmatian: fast, with wide turns",
    "Poodle: slower, with tight turns",
    "Corgi: slowest, with the tightest turns",
  ]
}
