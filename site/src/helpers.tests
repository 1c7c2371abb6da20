// Helpers for the page tests, which know only what the page shows.
import page { Rect }
import test_tabs { BrowserTab, becomes_true, css, open_tab, wait }
import ./layout { Layout, Survey }
import ./rules/chase { Outcome }
import ./rules/geometry { Heading, Point, angle_between }
import ./rules/links
import ./rules/park { Park }
import ./rules/players
import ./rules/run { Run }
import ./rules/runners { Body, Breed }
import ./words

// With this in place of the browser's layout, a test doesn't need Chromium just to play a round.
// It measures nothing, so nothing is ever out of view.
pub data Unmeasured {}

pub Unmeasured is Layout {
  fn box_of(self, _selector: Str) -> Rect? { none }

  fn survey(self, _selectors: List<Text>) -> Survey {
    Survey { seen: Rect { x: 0.0, y: 0.0, width: 0.0, height: 0.0 }, boxes: [] }
  }
}

// Sound needs Chromium, where a long test is ten times slower.
pub fn muted_tab() -> BrowserTab {
  tab = open_tab("/")
  tab.set_frame_rate(20)
  tab.click("Mute")
  tab
}

// A tab in which the countdown has just ended.
pub fn running_tab() -> BrowserTab {
  tab = muted_tab()
  tab.click("Run!")
  wait(1500ms)
  tab
}

// The numbers in an attribute, such as a path or a transform.
pub fn numbers(tab: BrowserTab, selector: Str, attribute: Str) -> List<F64> {
  numbers_in(tab.attribute(css(selector), attribute) else panic("the attribute is missing"))
}

fn numbers_in(text: Str) -> List<F64> {
  text.replace("(", " ").replace(")", " ").split(' ').list().filter_map(word => word.to_float())
}

// Where something is drawn, to the nearest pixel.
pub fn spot(tab: BrowserTab, selector: Str) -> List<F64> {
  numbers(tab, selector, "transform")[..2].map(n => n.round())
}

pub fn point_of(x: F64, y: F64) -> Point {
  Point { x: (x * 100.0).round().to_int_clamped(), y: (y * 100.0).round().to_int_clamped() }
}

pub fn points(tab: BrowserTab, path: Str) -> List<Point> {
  points_in(tab.attribute(css(path), "d") else panic("that isn't a path"))
}

pub fn points_in(path: Str) -> List<Point> {
  all = numbers_in(path)
  List.filled_by(all.size / 2, i => point_of(all[2 * i], all[2 * i + 1]))
}

pub fn drawn(tab: BrowserTab, selector: Str) -> Body {
  [x, y, heading] = numbers(tab, selector, "transform") else panic("that isn't a runner")
  Body { position: point_of(x, y), heading: heading.to_int_clamped(0, 359) }
}

// Holds the arrow keys that are nearest to a heading, usually for two frames.
pub fn steer(tab: BrowserTab, heading: Heading, time: Duration = 100ms) {
  arrows = [("right", 0), ("down", 90), ("left", 180), ("up", 270)]
  held = arrows.filter(((_, way)) => geometry.angle_between(way, heading) < 68)
  for (key, _) in held { tab.key_down(key) }
  wait(time)
  for (key, _) in held { tab.key_up(key) }
}

// Plays by what's on the screen, for this many tenths of a second or until the chase stops.
pub fn play(tab: BrowserTab, place: Park, tenths: Int, nerve: u8 = 75) {
  gates = place.course().gates
  for _ in 0..tenths {
    if tab.count(css(".stage.moving")) == 0 { return }
    chasers = Breed.all
      .map(breed => ".after-fox.dog.{breed.name}")
      .filter(dog => tab.count(css(dog)) == 1)
      .map(dog => drawn(tab, dog))
    gate = gates[tab.count(css(".gate.passed"))]
    steer(tab, players.dodge(drawn(tab, ".fox"), chasers, gate, nerve: nerve))
  }
}

pub fn is_inside(tab: BrowserTab, part: Str, whole: Str) -> Bool {
  (inner, outer) = (tab.bounding_box(css(part)), tab.bounding_box(css(whole)))
  inner.x >= outer.x
    and inner.y >= outer.y
    and inner.x + inner.width <= outer.x + outer.width
    and inner.y + inner.height <= outer.y + outer.height
}

// Whether all of an element is inside a window of this size, to within half a pixel.
pub fn is_in_view(tab: BrowserTab, selector: Str, width: Int, height: Int) -> Bool {
  box = tab.bounding_box(css(selector))
  box.x >= -0.5
    and box.x + box.width <= F64(width) + 0.5
    and box.y >= -0.5
    and box.y + box.height <= F64(height) + 0.5
}

// The automatic player can be fairly caught, and then it tries again a little differently.
pub fn escape_from(tab: BrowserTab, place: Park) {
  nerves: List<u8> = [90, 75, 65]
  for nerve in nerves {
    if tab.is_visible("Try again") {
      tab.click("Try again")
      wait(1500ms)
    }

    play(tab, place, 900, nerve: nerve)
  }

  expect tab.is_visible("Escaped from {place.title}")
}

// Runs for half a second without steering, and works out the deal from where the dogs then face.
pub fn watch_deal(tab: BrowserTab) -> Int {
  tab.click("Run!")
  wait(2s)
  ticks = points(tab, ".fox-trail .trail").size - 1
  headings = Breed.all.map(breed => drawn(tab, ".dog.{breed.name}").heading)
  matching = List.filled_by(24, deal => deal).filter(deal => {
    var run = Run(:green, deal)
    for _ in 0..ticks { run.step(none) }

    // A dog is drawn partway through its last turn.
    Breed.all.all(breed => {
      [from, to] = run.frames[ticks - 1..].map(frame => frame.field.dog(breed).body.heading)
        else panic("there are two frames")
      shown = headings[Int(breed)]
      angle_between(from, shown) + angle_between(shown, to) == angle_between(from, to)
    })
  })

  expect matching.size == 1
  matching[0]
}

// A tab that has run unsteered for half a second, in the deal where Dash runs straight, Domino aims
// ahead, Fifi cuts off and Biscuit copies.
pub fn first_deal_tab() -> BrowserTab {
  tab = muted_tab()
  while watch_deal(tab) != 0 { tab.click("Puppy Green, 0 rosettes") }
  tab
}

// Deals until it gets a round that ends as wanted if the fox is left alone, and starts that.
pub fn losing_tab(ending: Outcome) -> BrowserTab {
  tab = muted_tab()
  deals = List.filled_by(24, deal => deal).filter(deal => {
    var run = Run(:green, deal)
    while run.chase.outcome is none { run.step(none) }
    run.chase.outcome == ending
  })

  expect not deals.is_empty()
  for _ in 0..400 {
    if deals.has(watch_deal(tab)) { break }
    tab.click("Puppy Green, 0 rosettes")
  }

  tab.set_frame_rate(10)
  tab
}

pub fn lost_tab(ending: Outcome) -> BrowserTab {
  tab = losing_tab(ending)
  expect becomes_true(120s, () => tab.is_visible("Try again"))
  tab
}

pub fn pause_and_study(tab: BrowserTab) {
  tab.click("Pause")
  tab.click("Study the tracks")
}

pub fn lose_and_study(tab: BrowserTab) {
  expect becomes_true(120s, () => tab.is_visible("Try again"))
  tab.click("Study the tracks")
}

// Each dog's guess, or "" if it has none.
pub fn guesses(tab: BrowserTab) -> List<Text> {
  Breed.all.map(breed => tab.texts(css(".{breed.name} .choices [aria-pressed=true]")).join(""))
}

// The fox's curve, and then each dog's.
pub fn drawn_curves(tab: BrowserTab) -> List<List<Point>> {
  [points(tab, ".fox-curve")] + Breed.all.map(breed => points(tab, ".{breed.name} .curve"))
}

pub fn curves_of(run: Run) -> List<List<Point>> {
  runners.all.map(runner => run.frames.map(frame => frame.field.body(runner).position))
}

pub fn call(tab: BrowserTab, dog: Str, habit: Str) {
  tab.click("{dog}: {habit}")
  tab.click("{dog}: Call it")
  tab.click(css("dialog button", text: "Call it"))
}

// Works out the habits from the drawing alone, by finding the one deal that draws the same curves.
pub fn deduce_habits(tab: BrowserTab) -> List<Text> {
  route = points(tab, ".fox-curve")
  curves = Breed.all.map(breed => points(tab, ".{breed.name} .curve"))
  runs = List.filled_by(24, deal => {
    var run = Run(:green, deal)
    for tick in 0..300 { run.step(route[tick].heading_to(route[tick + 1])) }
    run
  })

  matching = runs.filter(run => {
    Breed.all.all(breed => run.curve(:dog(breed), 0, 300) == curves[Int(breed)][..301])
  })

  expect matching.size == 1
  matching[0].chase.field.dogs.map(dog => "{words.habit_name(dog.secret_habit())}")
}

pub fn name_habits(tab: BrowserTab, habits: List<Text>) {
  for i, dog in ["Dash", "Domino", "Fifi", "Biscuit"] { tab.click("{dog}: {habits[i]}") }
}

pub fn check_answers(tab: BrowserTab, habits: List<Text>) {
  name_habits(tab, habits)
  tab.click("Check my answers")
}

pub fn link_tab(code: Str) -> BrowserTab { open_tab("/?escape={code}") }

// A tab that shows `links.sample()`.
pub fn sample_tab() -> BrowserTab { link_tab(links.first[2]) }

// Makes this the player's own escape, with nothing guessed, as if they had just got out.
pub fn plant_escape(tab: BrowserTab, code: Str) {
  tab.store(
    :session,
    "escape",
    `{"code":"CODE","guesses":[],"is_checked":false}`.replace("CODE", code),
  )
  tab.reload()
}

pub fn planted_escape_tab(code: Str) -> BrowserTab {
  tab = open_tab("/")
  plant_escape(tab, code)
  tab
}

// A tab whose player has really got out of Puppy Green, in whichever deal came.
pub fn played_escape_tab() -> BrowserTab {
  tab = running_tab()
  escape_from(tab, :green)
  tab
}
