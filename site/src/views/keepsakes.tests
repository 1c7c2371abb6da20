// Copying a link. A browser that refuses is in test/refused_copy.py, and the saved file is in
// poster.tests.
import test_tabs { open_tab }
import ../helpers { check_answers, drawn_curves, guesses, link_tab, points, sample_tab }
import ../layout
import ../rules/links { sample_habits }

with test_tabs, layout.Layout = helpers.Unmeasured {}

test "a copied link shows a friend the same drawing, with the habits still to name" {
  tab = sample_tab()
  check_answers(tab, sample_habits)
  tab.click("Copy link")
  link = tab.copied() else panic("nothing was copied")
  (_, query) = link.cut('?')
  friend = open_tab("/?{query else ""}", browser: "friend")
  expect points(friend, ".corgi .curve") == points(tab, ".corgi .curve")
  expect friend.is_disabled("Check my answers")
}

test "copying the link says so, and leaves the drawing and the guess" {
  tab = link_tab(links.green)
  tab.click("Dash: Copies")
  curves = drawn_curves(tab)
  tab.click("Copy link")
  expect tab.is_visible("Copied. Whoever opens it can try to name the habits.")
  expect (tab.copied() else "").ends_with("/?escape={links.green}")
  expect drawn_curves(tab) == curves and guesses(tab) == ["Copies", "", "", ""]
}
