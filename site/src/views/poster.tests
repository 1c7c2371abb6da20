import html
import test_tabs { BrowserTab, TestFile, css, open_tab }
import ../helpers { name_habits }
import ../rules/links

with test_tabs

const first_deal: List<Text> = ["Runs straight", "Aims ahead", "Cuts off", "Copies"]

const first_key: List<Text> = [
  "Fox",
  "Dash: Runs straight",
  "Domino: Aims ahead",
  "Fifi: Cuts off",
  "Biscuit: Copies",
]

const last_line = "Fine lines join a dog to its target, and a ring marks a change of target."

fn save(tab: BrowserTab) -> TestFile {
  tab.click("Save drawing")
  tab.downloads().last() else panic("nothing was saved")
}

fn answer(tab: BrowserTab) {
  name_habits(tab, first_deal)
  tab.click("Check my answers")
}

fn answered_tab(code: Str) -> BrowserTab {
  tab = open_tab("/?escape={code}")
  answer(tab)
  tab
}

// The band is the last thing in the file.
fn band_of(file: TestFile) -> Text {
  text = file.text()
  (_, rest) = text.cut_text(`<g class="band"`)
  "<g{rest else panic("there's no band")}"
}

fn band_words(file: TestFile) -> List<Text> {
  html.tokens(band_of(file)).filter_map(token => {
    if token is :text(text) and not text.is_blank() { some(text) } else { none }
  })
}

fn key_of(file: TestFile) -> List<Text> { band_words(file)[4..9] }

// An attribute of each element that has this class, or "" where it has none.
fn attributes(file: TestFile, class: Str, name: Str) -> List<Text> {
  html.tokens(file.text()).filter_map(token => {
    :start(tag) = token else return none
    if (tag.get("class") else "").words().list().has(class) {
      some("{tag.get(name) else ""}")
    } else {
      none
    }
  })
}

test "the band has the title, the figures, the key and what the marks mean" {
  file = save(answered_tab(links.green))
  expect file.name == "Escape from Puppy Green.svg"
  expect band_words(file)
    == ["Escape from Puppy Green", "Time 13.4 s", "Brushes 3", "Longest spiral 0.0 s"]
      + first_key
      + [last_line]
}

test "each sample is drawn as its curve is" {
  file = save(answered_tab(links.green))
  expect attributes(file, "sample", "stroke")
    == attributes(file, "fox-curve", "stroke") + attributes(file, "pursuit", "stroke")
  expect attributes(file, "sample", "stroke-width")
    == attributes(file, "fox-curve", "stroke-width") + attributes(file, "curve", "stroke-width")
  expect attributes(file, "fox-curve", "stroke-dasharray") == ["0.1 7"]
  expect attributes(file, "sample", "stroke-dasharray") == ["0.1 7", "none", "none", "none", "none"]
}

test "the key gives the real habits, and not the player's answers" {
  tab = answered_tab(links.moon)
  expect tab.is_visible("You named 0 of 4")
  expect band_words(save(tab)) == [
    "Escape from Moonlight Heath", "Time 27.5 s", "Brushes 3", "Longest spiral 19.7 s", "Fox",
    "Dash: Cuts off", "Domino: Copies", "Fifi: Aims ahead", "Biscuit: Runs straight", last_line,
  ]
}

test "until the answers are checked, the key has just the names, whatever has been guessed" {
  // The guesses are all right in the first, and all wrong in the second. The third had a right
  // call.
  tab = open_tab("/?escape={each(links.green, links.moon, links.with_call)}")
  unnamed = save(tab)
  expect key_of(unnamed) == ["Fox", "Dash", "Domino", "Fifi", "Biscuit"]
  name_habits(tab, first_deal)
  expect save(tab) == unnamed
}
