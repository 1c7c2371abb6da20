import random
import test_tabs { BrowserTab, css, open_tab, wait }
import ../helpers {
  check_answers, escape_from, guesses, name_habits, played_escape_tab, points, sample_tab,
}
import ../layout
import ../rules/links { sample, sample_habits }
import ../rules/runners { Habit }
import ../rules/share

with test_tabs, layout.Layout = helpers.Unmeasured {}

test "a damaged link says so, and opens a new game" {
  tab = open_tab("/?escape=green-3-iii")
  expect tab.is_visible("That link doesn't hold a whole escape, so here's a new game.")
  expect tab.is_visible("Run!")
}

test "the escape's figures are shown" {
  // It took 769 ticks, with brushes at 134 and 295. From tick 501 on, no dog was after the fox.
  expect sample_tab().texts(css(".figure")) == ["Time 19.2 s", "Brushes 2", "Longest spiral 6.7 s"]
}

// Works out the habits from the drawing alone, by finding the one deal that draws the same curves.
fn deduce_habits(tab: BrowserTab) -> List<Text> {
  route = points(tab, ".fox-curve")
  curves = Breed.all.map(breed => points(tab, ".{breed.name} .curve"))
  runs = List.filled_by(24, deal => {
    var run = Run(:green, deal)
    for tick in 0..300 { run.step(route[tick].heading_to(route[tick + 1])) }
    run
  })

  matching = runs.filter(run => {
    Breed.all.all(breed => run.curve(:dog(breed), 0, 300) == curves[Int(breed)][..301])
  })

  expect matching.size == 1
  matching[0].chase.field.dogs.map(dog => "{words.habit_name(dog.secret_habit())}")
}

test "a whole round: escape by the keys, read the habits off the drawing, and win rosettes" {
  set_time_limit(300s)
  tab = played_escape_tab()
  route = points(tab, ".fox-curve")
  expect route[0] == helpers.point_of(400.0, 320.0)
  expect route[route.size - 1].is_within(3900, helpers.point_of(925.0, 320.0))
  expect tab.is_visible("Puppy Green, 1 rosette")
  tab.click("Copy link")
  expect (tab.copied() else "").contains("/?escape=2-green-")

  check_answers(tab, deduce_habits(tab))
  expect tab.is_visible("You named 4 of 4")
  expect tab.texts(css(".prizes b")) == ["Escape", "Spiral: not this time", "Insight"]
  tab.click("On to Blossom Walk")
  expect tab.texts(css(".gates")) == ["Gates 0 of 6"] and tab.is_focused("Run!")

  tab.reload()
  expect tab.is_visible("Puppy Green, 2 rosettes")
  expect tab.attribute("Blossom Walk, 0 rosettes", "aria-pressed") == "true"
}

test "an escape from a link wins nothing, and leaves the address when a new round begins" {
  tab = sample_tab()
  check_answers(tab, sample_habits)
  tab.click("Try this park yourself")
  expect tab.attribute("Conker Common, 0 rosettes", "aria-pressed") == "true"
  expect tab.address() == "/" and tab.is_visible("Run!")
}

test "leaving a drawing with the habits half named asks first" {
  tab = sample_tab()
  tab.click("Dash: Copies")
  tab.click("Frost Gardens, 0 rosettes")
  tab.click("Cancel")
  expect tab.attribute("Dash: Copies", "aria-pressed") == "true"
  tab.click("Frost Gardens, 0 rosettes")
  tab.click("Leave")
  expect tab.texts(css(".gates")) == ["Gates 0 of 8"]
}

test "a copied link shows a friend the same drawing, with the habits still to name" {
  tab = sample_tab()
  check_answers(tab, sample_habits)
  tab.click("Copy link")
  link = tab.copied() else panic("nothing was copied")
  (_, query) = link.cut('?')
  friend = open_tab("/?{query else ""}", browser: "friend")
  expect points(friend, ".corgi .curve") == points(tab, ".corgi .curve")
  expect friend.is_disabled("Check my answers")
}

test "the saved drawing is an SVG file with the same curves" {
  tab = sample_tab()
  tab.click("Save drawing")
  [file] = tab.downloads() else panic("there should be one download")
  expect file.name == "Escape from Conker Common.svg"
  expect file.text().starts_with(`<svg xmlns="http://www.w3.org/2000/svg"`)
  expect file.text().contains(tab.attribute(css(".poodle .curve"), "d") else "no curve")
}

test "a round that follows a link starts with no guesses, and can win rosettes" {
  set_time_limit(300s)
  tab = sample_tab()
  tab.set_frame_rate(20)
  tab.click("Mute")
  check_answers(tab, sample_habits)
  tab.click("Puppy Green, 0 rosettes")
  tab.click("Run!")
  wait(1500ms)
  escape_from(tab, :green)
  expect tab.count(css(".choices [aria-pressed=false]")) == 16
  expect tab.count(css("nav .ribbon-escape.won")) == 1
}

test "an escape wins in its own park, and keeps what another tab has won meanwhile" {
  set_time_limit(300s)
  tab = helpers.muted_tab()
  tab.click("Blossom Walk, 0 rosettes")
  tab.click("Run!")
  wait(1500ms)
  tab.store(
    :local,
    "rosettes",
    `{"prizes":[{"place":"moon","rosette":"insight"}]}`,
    is_heard: false,
  )
  escape_from(tab, :blossom)
  expect tab.count(css("nav [aria-pressed=true] .ribbon-escape.won")) == 1
  expect tab.count(css("nav .ribbon-escape.won")) == 1
  expect tab.count(css("nav .ribbon-insight.won")) == 1
  expect tab.is_visible("Moonlight Heath, 1 rosette")

  check_answers(tab, sample_habits)
  tab.click("Deal again here")
  expect tab.is_visible("Run!") and tab.texts(css("#play .bar h2")) == ["Blossom Walk"]
}

test "after a reload the drawing is still there, and naming its habits still wins a rosette" {
  set_time_limit(300s)
  tab = played_escape_tab()
  habits = deduce_habits(tab)
  tab.reload()
  expect tab.is_visible("Escaped from Puppy Green")
  check_answers(tab, habits)
  expect tab.count(css("nav .ribbon-insight.won")) == 1
}

// All that an escape's screen holds: its words, the guesses, the rosettes and the curves.
fn holdings(tab: BrowserTab) -> List<Text> {
  curves = Breed.all.filter_map(breed => tab.attribute(css(".{breed.name} .curve"), "d"))
  guesses(tab) + curves + [tab.screen()]
}

fn expect_kept(tab: BrowserTab, way_out: Int) {
  before = holdings(tab)
  match way_out {
    0 => tab.reload()
    1 => {
      tab.visit("/?escape=damaged")
      tab.back()
    }
    else => {
      tab.visit("/?escape={share.encode(sample())}")
      check_answers(tab, sample_habits)
      tab.back()
    }
  }

  expect holdings(tab) == before
}

test "however far the naming has got, leaving the page and coming back changes nothing" {
  set_time_limit(300s)
  tab = played_escape_tab()
  var rng = random.new(1)
  for step in 0..12 {
    expect_kept(tab, step % 3)
    (breed, habit) = (Breed.all[rng.below(4)], Habit.all[rng.below(4)])
    tab.click("{breed.dog_name}: {words.habit_name(habit)}")
  }

  name_habits(tab, sample_habits)
  for way_out in 0..3 { expect_kept(tab, way_out) }
  tab.click("Check my answers")
  for way_out in 0..3 { expect_kept(tab, way_out) }
}

test "an escape that follows a damaged link is kept too, until the next round" {
  set_time_limit(300s)
  tab = helpers.muted_tab()
  tab.visit("/?escape=damaged")
  tab.click("Run!")
  wait(1500ms)
  escape_from(tab, :green)
  tab.reload()
  expect tab.is_visible("Escaped from Puppy Green")
  tab.click("Frost Gardens, 0 rosettes")
  tab.click("Leave")
  tab.reload()
  expect tab.is_visible("Run!")
}

test "a kept escape that can't be read leaves the game playable" {
  tab = open_tab("/")
  tab.store(:session, "escape", each("\{", `{"code":"green-3-i","guesses":[],"is_checked":true}`))
  tab.reload()
  expect tab.is_visible("Run!")
}

test "the zoom buttons cover neither the drawing nor the tools, and still zoom" {
  set_time_limit(120s)
  tab = test_tabs.open_blank_tab()
  tab.add_touch_screen()
  tab.visit("/?escape={share.encode(sample())}")
  for (width, height) in [(320, 568), (844, 390), (1280, 800), (390, 800)] {
    tab.resize(width, height)
    buttons = tab.bounding_box(css(".zoomable-buttons"))
    expect tab.bounding_boxes(css(".board, .tools > *, .legend"))
      .all(box => not box.overlaps(buttons))
    expect not tab.overflows_horizontally(css("html"))
  }

  tab.tap("Zoom in")
  expect tab.is_enabled("Show all")
}

test "after an escape, the last moment is the curves alone, even if the traced dog has a guess" {
  tab = sample_tab()
  tab.click("Trace Dash")
  tab.click("Dash: Cuts off")
  expect tab.count(css(".snapshot")) == 0
  tab.type("Moment", "768")
  expect tab.count(css(".guessed-aim")) == 1
}
