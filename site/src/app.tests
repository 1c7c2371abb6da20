import test_tabs { css, open_tab }

with test_tabs

test "the first park shows its gates in order, and four dogs that are after the fox" {
  tab = open_tab("/")
  expect tab.texts(css(".gate")) == ["1", "2", "3", "4", "Out"]
  expect tab.texts(css(".gate.next")) == ["1"]
  expect tab.count(css(".dog.after-fox")) == 4
}
