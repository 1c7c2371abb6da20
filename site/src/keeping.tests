// The player's own escape, as reloads, links and new rounds come and go. Back and Forward are in
// test/back_and_forward.py.
import random
import test_tabs { BrowserTab, css, open_tab, wait }
import ./helpers {
  check_answers, deduce_habits, escape_from, guesses, name_habits, plant_escape, planted_escape_tab,
  played_escape_tab, sample_tab,
}
import ./layout
import ./rules/links { green_habits, sample, sample_habits }
import ./rules/runners { Breed, Habit }
import ./rules/share
import ./words

with test_tabs, layout.Layout = helpers.Unmeasured {}

const own_question = "Leave your own escape without naming the habits?"
const plain_question = "Leave without naming the habits?"
const own_notice = "That link doesn't hold a whole escape, so here's your own."
const plain_notice = "That link doesn't hold a whole escape, so here's a new game."
const friends_link = "/?escape={links.moon}"
const damaged_link = friends_link.first_bytes(200)

fn questions(tab: BrowserTab) -> List<Text> { tab.texts(css("dialog h2")) }

fn is_new_game(tab: BrowserTab, park: Str) -> Bool {
  tab.is_visible("Run!") and tab.texts(css("#play .bar h2")) == [park] and questions(tab) == []
}

test "after a reload the drawing is still there, and naming its habits still wins a rosette" {
  set_time_limit(300s)
  tab = played_escape_tab()
  habits = deduce_habits(tab)
  tab.reload()
  expect tab.is_visible("Escaped from Puppy Green")
  check_answers(tab, habits)
  expect tab.count(css("nav .ribbon-insight.won")) == 1
}

// All that an escape's screen holds: its words, the guesses, the rosettes and the curves.
fn holdings(tab: BrowserTab) -> List<Text> {
  curves = Breed.all.filter_map(breed => tab.attribute(css(".{breed.name} .curve"), "d"))
  guesses(tab) + curves + [tab.screen()]
}

fn expect_kept(tab: BrowserTab, way_out: Int) {
  before = holdings(tab)
  match way_out {
    0 => tab.reload()
    1 => {
      tab.visit("/?escape=damaged")
      tab.back()
    }
    else => {
      tab.visit("/?escape={share.encode(sample())}")
      check_answers(tab, sample_habits)
      tab.back()
    }
  }

  expect holdings(tab) == before
}

test "however far the naming has got, leaving the page and coming back changes nothing" {
  set_time_limit(300s)
  tab = played_escape_tab()
  var rng = random.new(1)
  for step in 0..12 {
    expect_kept(tab, step % 3)
    (breed, habit) = (Breed.all[rng.below(4)], Habit.all[rng.below(4)])
    tab.click("{breed.dog_name}: {words.habit_name(habit)}")
  }

  name_habits(tab, sample_habits)
  for way_out in 0..3 { expect_kept(tab, way_out) }
  tab.click("Check my answers")
  for way_out in 0..3 { expect_kept(tab, way_out) }
}

test "opening a checked escape wins its rosettes again, and opening an unchecked one wins none" {
  tab = planted_escape_tab(links.green)
  expect tab.is_visible("Puppy Green, 0 rosettes")
  check_answers(tab, green_habits)
  tab.store(:local, "rosettes", none)
  expect tab.is_visible("Puppy Green, 0 rosettes")
  tab.reload()
  expect tab.is_visible("Puppy Green, 2 rosettes")
}

test "a kept escape that can't be read leaves the game playable" {
  tab = open_tab("/")
  tab.store(:session, "escape", each("\{", `{"code":"green-3-i","guesses":[],"is_checked":true}`))
  tab.reload()
  expect tab.is_visible("Run!")
}

test "an escape that was kept before there were calls still comes back" {
  tab = open_tab("/")
  kept = `{"code":"CODE","guesses":["mimic",null,null,null],"is_checked":false}`
  tab.store(:session, "escape", kept.replace("CODE", links.second[0]))
  tab.reload()
  expect guesses(tab) == ["Copies", "", "", ""] and tab.count(css(".called")) == 0
}

test "leaving a drawing with the habits half named asks first" {
  tab = sample_tab()
  tab.click("Dash: Copies")
  tab.click("Frost Gardens, 0 rosettes")
  tab.click("Cancel")
  expect tab.attribute("Dash: Copies", "aria-pressed") == "true"
  tab.click("Frost Gardens, 0 rosettes")
  tab.click("Leave")
  expect tab.texts(css(".gates")) == ["Gates 0 of 8"]
}

test "trying a friend's park asks before it clears your own escape" {
  tab = planted_escape_tab(links.green)
  tab.click("Dash: Copies")
  tab.visit(friends_link)
  check_answers(tab, green_habits)
  answers = tab.screen()
  tab.click("Try this park yourself")
  expect questions(tab) == [own_question]
  if each(true, false) {
    tab.click("Cancel")
    expect tab.screen() == answers
    tab.visit("/")
    expect tab.is_visible("Escaped from Puppy Green") and guesses(tab) == ["Copies", "", "", ""]
  } else {
    tab.click("Leave")
    expect is_new_game(tab, "Moonlight Heath")
    tab.reload()
    expect tab.is_visible("Run!")
  }
}

type Kept = nothing | unreadable | unchecked | checked

test "leaving a friend's link half named asks just one question" {
  (tab, kept) = (open_tab("/"), each(Kept.all))
  if kept != :nothing {
    plant_escape(tab, if kept == :unreadable { "green-3-i" } else { links.green })
  }

  if kept == :checked { check_answers(tab, green_habits) }
  tab.visit(friends_link)
  tab.click("Conker Common, 0 rosettes")
  expect questions(tab) == [if kept == :unchecked { own_question } else { plain_question }]
  tab.click("Leave")
  expect is_new_game(tab, "Conker Common")
}

test "a damaged link shows your own escape, which can still win Insight" {
  tab = planted_escape_tab(links.green)
  tab.click("Dash: Copies")
  tab.visit(damaged_link)
  expect tab.is_visible("Escaped from Puppy Green") and guesses(tab) == ["Copies", "", "", ""]
  expect tab.is_visible(own_notice) and not tab.is_visible(plain_notice)
  check_answers(tab, green_habits)
  expect tab.count(css("nav .ribbon-insight.won")) == 1
  tab.visit(damaged_link)
  expect tab.is_visible("You named 4 of 4") and tab.is_visible(own_notice)
}

test "a damaged link stays in the address only until your escape has a new guess, or is checked" {
  tab = planted_escape_tab(links.green)
  tab.visit(damaged_link)
  expect tab.address() == damaged_link
  tab.click("Dash: Copies")
  expect tab.address() == "/"
  check_answers(tab, green_habits)
  tab.visit(damaged_link)
  expect tab.address() == "/"
}

test "a damaged link opens a new game if the tab keeps no escape that can be read" {
  tab = open_tab("/")
  if each(true, false) { plant_escape(tab, "green-3-i") }
  tab.visit(each(damaged_link, "/?escape=green-3-iii"))
  expect is_new_game(tab, "Puppy Green") and tab.is_visible(plain_notice)
}

test "an escape that follows a damaged link is kept too, until the next round" {
  set_time_limit(300s)
  tab = helpers.muted_tab()
  tab.visit("/?escape=damaged")
  tab.click("Run!")
  wait(1500ms)
  escape_from(tab, :green)
  tab.reload()
  expect tab.is_visible("Escaped from Puppy Green")
  tab.click("Frost Gardens, 0 rosettes")
  tab.click("Leave")
  tab.reload()
  expect tab.is_visible("Run!")
}

type Screen = game | own | friend
type Move = plain | link | damaged | reload | escape | guess | check | stay | leave

// What the tab should keep, and show. The guess is Dash's, in the player's own escape.
data Model { kept: Kept = :nothing, guess: Text = "", screen: Screen = :game }

fn Model.load(edit self, address: Str) {
  @screen = if address == friends_link { :friend } else if @kept == :nothing { :game } else { :own }
}

fn Model.make(edit self, move: Move, tab: BrowserTab, edit rng: random.Rng) {
  can_guess = tab.count(css(".choices")) == 4
  match move {
    :plain | :link | :damaged => {
      tab.visit(match move {
        :link => friends_link
        :damaged => damaged_link
        else => "/"
      })

      @load(tab.address())
    }
    :reload => {
      tab.reload()
      @load(tab.address())
    }
    :escape => if @screen == :game {
      plant_escape(tab, links.green)
      self = Model { kept: :unchecked, screen: :own }
    }
    :guess => if can_guess {
      habit = green_habits[rng.below(4)]
      tab.click("Dash: {habit}")
      if @screen == :own { @guess = habit }
    }
    :check => if can_guess {
      check_answers(tab, green_habits.reversed())
      if @screen == :own { @kept = :checked }
    }
    :stay | :leave => {
      ways = tab.texts(css("button.onward")).filter(way => way != "Check my answers")
        + ["Frost Gardens, 0 rosettes"]
      tab.click(ways[rng.below(ways.size)])
      is_hidden = @kept == :unchecked and @screen == :friend
      expect questions(tab)
        == if is_hidden { [own_question] } else if can_guess { [plain_question] } else { [] }
      if is_hidden or can_guess {
        tab.click(if move == :leave { "Leave" } else { "Cancel" })
        if move == :stay { return }
      }

      self = Model {}
    }
  }
}

fn Model.expect_shown(self, tab: BrowserTab) {
  expect (tab.stored(:session, "escape") else "").contains(links.green) == (@kept != :nothing)
  expect questions(tab) == []
  match @screen {
    :game => expect tab.is_visible("Run!")
    :friend => expect tab.is_visible("Escaped from Moonlight Heath")
    :own => {
      expect tab.is_visible("Escaped from Puppy Green")
      expect tab.is_visible("You named 0 of 4") == (@kept == :checked)
      expect guesses(tab)[0] == if @kept == :checked { "" } else { @guess }
    }
  }
}

test "wherever the player goes, their unchecked escape is kept until they agree to leave it" {
  set_time_limit(300s)
  var rng = random.new(each(1, 2)), model = Model {}
  tab = open_tab("/")
  for _ in 0..150 {
    model.make(Move.all[rng.below(Move.all.size)], tab, edit rng)
    model.expect_shown(tab)
    wait(2s)
  }
}
