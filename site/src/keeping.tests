// The player's own escape, as links and the tab's history come and go.
import test_tabs { BrowserTab, css, open_tab }
import ./helpers { guesses, keep_escape, name_habits }
import ./layout { Layout }
import ./rules/links

with test_tabs, Layout = helpers.Unmeasured {}

// These are the right answers for `links.green`, and all wrong for `links.moon`.
const first_deal: List<Text> = ["Runs straight", "Aims ahead", "Cuts off", "Copies"]

const own_question = "Leave your own escape without naming the habits?"
const plain_question = "Leave without naming the habits?"
const own_notice = "That link doesn't hold a whole escape, so here's your own."
const plain_notice = "That link doesn't hold a whole escape, so here's a new game."
const friends_link = "/?escape={links.moon}"
const damaged_link = friends_link.first_bytes(200)

fn escaped_tab() -> BrowserTab {
  tab = open_tab("/")
  keep_escape(tab, links.green)
  tab
}

fn check(tab: BrowserTab, habits: List<Text>) {
  name_habits(tab, habits)
  tab.click("Check my answers")
}

fn questions(tab: BrowserTab) -> List<Text> { tab.texts(css("dialog h2")) }

fn is_new_game(tab: BrowserTab, park: Str) -> Bool {
  tab.is_visible("Run!") and tab.texts(css("#play .bar h2")) == [park] and questions(tab) == []
}

test "trying a friend's park asks before it clears your own escape" {
  tab = escaped_tab()
  tab.click("Dash: Copies")
  tab.visit(friends_link)
  check(tab, first_deal)
  answers = tab.screen()
  tab.click("Try this park yourself")
  expect questions(tab) == [own_question]
  if each(true, false) {
    tab.click("Cancel")
    expect tab.screen() == answers
    tab.visit("/")
    expect tab.is_visible("Escaped from Puppy Green") and guesses(tab) == ["Copies", "", "", ""]
  } else {
    tab.click("Leave")
    expect is_new_game(tab, "Moonlight Heath")
    tab.reload()
    expect tab.is_visible("Run!")
  }
}

type Kept = nothing | unreadable | unchecked | checked

test "leaving a friend's link half named asks just one question" {
  (tab, kept) = (open_tab("/"), each(Kept.all))
  if kept != :nothing {
    keep_escape(tab, if kept == :unreadable { "green-3-i" } else { links.green })
  }

  if kept == :checked { check(tab, first_deal) }
  tab.visit(friends_link)
  tab.click("Conker Common, 0 rosettes")
  expect questions(tab) == [if kept == :unchecked { own_question } else { plain_question }]
  tab.click("Leave")
  expect is_new_game(tab, "Conker Common")
}

test "a damaged link shows your own escape, which can still win Insight" {
  tab = escaped_tab()
  tab.click("Dash: Copies")
  tab.visit(damaged_link)
  expect tab.is_visible("Escaped from Puppy Green") and guesses(tab) == ["Copies", "", "", ""]
  expect tab.is_visible(own_notice) and not tab.is_visible(plain_notice)
  check(tab, first_deal)
  expect tab.count(css("nav .ribbon-insight.won")) == 1
  tab.visit(damaged_link)
  expect tab.is_visible("You named 4 of 4") and tab.is_visible(own_notice)
}

test "a damaged link opens a new game if the tab keeps no escape that can be read" {
  tab = open_tab("/")
  if each(true, false) { keep_escape(tab, "green-3-i") }
  tab.visit(damaged_link)
  expect is_new_game(tab, "Puppy Green") and tab.is_visible(plain_notice)
}
