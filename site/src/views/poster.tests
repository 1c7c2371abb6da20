import html
import test_tabs { BoundingBox, BrowserTab, TestFile, css, wait }
import ../helpers { check_answers, link_tab, name_habits, sample_tab }
import ../layout
import ../rules/geometry { Point }
import ../rules/links { green_habits }
import ../rules/share

with test_tabs, layout.Layout = helpers.Unmeasured {}

const first_key: List<Text> = [
  "Fox",
  "Dash: Runs straight",
  "Domino: Aims ahead",
  "Fifi: Cuts off",
  "Biscuit: Copies",
]

const last_line = "Fine lines join a dog to its target, and a ring marks a change of target."

fn save(tab: BrowserTab) -> TestFile {
  tab.click("Save drawing")
  tab.downloads().last() else panic("nothing was saved")
}

fn answered_tab(code: Str) -> BrowserTab {
  tab = link_tab(code)
  check_answers(tab, green_habits)
  tab
}

// The band is the last thing in the file.
fn band_of(file: TestFile) -> Text {
  text = file.text()
  (_, rest) = text.cut_text(`<g class="band"`)
  "<g{rest else panic("there's no band")}"
}

fn band_words(file: TestFile) -> List<Text> {
  html.tokens(band_of(file)).filter_map(token => {
    if token is :text(text) and not text.is_blank() { some(text) } else { none }
  })
}

fn key_of(file: TestFile) -> List<Text> { band_words(file)[4..9] }

// An attribute of each element that has this class, or "" where it has none.
fn attributes(file: TestFile, class: Str, name: Str) -> List<Text> {
  html.tokens(file.text()).filter_map(token => {
    :start(tag) = token else return none
    if (tag.get("class") else "").words().list().has(class) {
      some("{tag.get(name) else ""}")
    } else {
      none
    }
  })
}

test "the saved drawing is an SVG file with the same curves" {
  tab = sample_tab()
  tab.click("Save drawing")
  [file] = tab.downloads() else panic("there should be one download")
  expect file.name == "Escape from Conker Common.svg"
  expect file.text().starts_with(`<svg xmlns="http://www.w3.org/2000/svg"`)
  expect file.text().contains(tab.attribute(css(".poodle .curve"), "d") else "no curve")
}

test "the band has the title, the figures, the key and what the marks mean" {
  file = save(answered_tab(links.green))
  expect file.name == "Escape from Puppy Green.svg"
  expect band_words(file)
    == ["Escape from Puppy Green", "Time 13.4 s", "Brushes 3", "Longest spiral 0.0 s"]
      + first_key
      + [last_line]
}

test "each sample is drawn as its curve is" {
  file = save(answered_tab(links.green))
  expect attributes(file, "sample", "stroke")
    == attributes(file, "fox-curve", "stroke") + attributes(file, "pursuit", "stroke")
  expect attributes(file, "sample", "stroke-width")
    == attributes(file, "fox-curve", "stroke-width") + attributes(file, "curve", "stroke-width")
  expect attributes(file, "fox-curve", "stroke-dasharray") == ["0.1 7"]
  expect attributes(file, "sample", "stroke-dasharray") == ["0.1 7", "none", "none", "none", "none"]
}

test "the key gives the real habits, and not the player's answers" {
  tab = answered_tab(links.moon)
  expect tab.is_visible("You named 0 of 4")
  expect band_words(save(tab)) == [
    "Escape from Moonlight Heath", "Time 27.5 s", "Brushes 3", "Longest spiral 19.7 s", "Fox",
    "Dash: Cuts off", "Domino: Copies", "Fifi: Aims ahead", "Biscuit: Runs straight", last_line,
  ]
}

test "until the answers are checked, the key has just the names, whatever has been guessed" {
  // The guesses are all right in the first, and all wrong in the second. The third had a right
  // call.
  tab = link_tab(each(links.green, links.moon, links.with_call))
  unnamed = save(tab)
  expect key_of(unnamed) == ["Fox", "Dash", "Domino", "Fifi", "Biscuit"]
  name_habits(tab, green_habits)
  expect save(tab) == unnamed
}

// The fox's curve, and then each dog's.
fn curves_in(file: TestFile) -> List<List<Point>> {
  (attributes(file, "fox-curve", "d") + attributes(file, "curve", "d")).map(helpers.points_in)
}

test "the file has the curves that were run, in every park and with a call" {
  set_time_limit(120s)
  code = each(links.second + [links.first[0], links.with_call])
  escape = share.decode(code) else panic("a link no longer opens")
  expect curves_in(save(link_tab(code))) == helpers.curves_of(escape)
}

// All that saving might disturb: the words, the moment, the tracing, the zoom and the runners.
fn page_state(tab: BrowserTab) -> (Text, List<Text>, List<BoundingBox>) {
  (tab.screen(), tab.texts(css(".lit h3")), tab.bounding_boxes(css(".board svg, .fox, .aim")))
}

test "tracing dims the other dogs' curves, and neither it, the zoom nor the moment changes more" {
  set_time_limit(120s)
  tab = answered_tab(links.green)
  plain = save(tab)
  tab.click("Trace Fifi")
  traced = save(tab)
  expect attributes(plain, "pursuit", "opacity") == ["1", "1", "1", "1"]
  expect attributes(traced, "pursuit", "opacity") == ["0.22", "0.22", "1", "0.22"]
  expect curves_in(traced) == curves_in(plain) and band_of(traced) == band_of(plain)

  tab.click("Zoom in")
  tab.type("Moment", "200")
  wait(1s)
  before = page_state(tab)
  expect save(tab) == traced
  expect page_state(tab) == before
  expect tab.value("Moment") == "200" and tab.is_enabled("Show all") and before.1 == ["Fifi"]
  expect tab.count(css(".aim")) == 1 and tab.count(css(".band")) == 0
  expect ["fox", "dog", "aim"].all(class => attributes(traced, class, "class").is_empty())

  tab.click("Trace Fifi")
  expect save(tab) == plain
}

test "a phone saves the very same file as a desktop" {
  set_time_limit(120s)
  files = [(390, 800), (1280, 800)].map(((width, height)) => {
    tab = test_tabs.open_blank_tab()
    tab.resize(width, height)
    tab.set_dark_mode(width == 390)
    tab.visit("/?escape={links.green}")
    check_answers(tab, green_habits)
    save(tab)
  })

  expect files[0] == files[1] and key_of(files[0]) == first_key
}

test "only a right call is in the key before the check, and a reload saves the very same file" {
  set_time_limit(300s)
  tab = helpers.first_deal_tab()
  helpers.pause_and_study(tab)
  helpers.call(tab, "Dash", "Runs straight")
  helpers.call(tab, "Domino", "Copies")
  tab.click("Fifi: Cuts off")
  helpers.escape_from(tab, :green)
  expect key_of(save(tab)) == ["Fox", "Dash: Runs straight", "Domino", "Fifi", "Biscuit"]

  for choice in ["Domino: Aims ahead", "Biscuit: Copies"] { tab.click(choice) }
  tab.click("Check my answers")
  file = save(tab)
  expect key_of(file) == first_key
  tab.reload()
  expect save(tab) == file and tab.downloads().size == 3
}
