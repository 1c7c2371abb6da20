import test_tabs { open_tab }
import ../helpers { check_answers, points, sample_tab }
import ../layout
import ../rules/links { sample_habits }

with test_tabs, layout.Layout = helpers.Unmeasured {}

test "a copied link shows a friend the same drawing, with the habits still to name" {
  tab = sample_tab()
  check_answers(tab, sample_habits)
  tab.click("Copy link")
  link = tab.copied() else panic("nothing was copied")
  (_, query) = link.cut('?')
  friend = open_tab("/?{query else ""}", browser: "friend")
  expect points(friend, ".corgi .curve") == points(tab, ".corgi .curve")
  expect friend.is_disabled("Check my answers")
}
