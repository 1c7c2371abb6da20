// The file that a drawing is saved as: the page's own shapes, and below them a band that labels
// them.
import markup
import ./drawing { dog_curve_width, font, fox_curve_width, fox_dots }
import ./inks { fox_ink, ink, paper, rule_ink }
import ../picture
import ../rules/habits
import ../rules/quiz { Quiz }
import ../rules/run { Run }
import ../rules/runners { Breed }
import ../words
import ../rules/park

const band_top = picture.top + picture.height
const band_height = 236
const text_ink = "#43351f"

// The title and the figures are on the left, and the key is on the right. The reader's machine may
// not have the font, so each column has room for a much wider one.
const left = park.margin
const right = park.width - park.margin
const key_left = 620
const sample_length = 43
const row_height = 29

pub fn title(escape: Run) -> Text { "Escape from {escape.chase.park.title}" }

// `shapes` is the markup inside the drawing on the page.
pub fn svg(shapes: Str, escape: Run, quiz: Quiz) -> Text {
  (x, y, width, height) = (picture.left, picture.top, picture.width, picture.height + band_height)
  """
    <svg xmlns="http://www.w3.org/2000/svg" viewBox="{x} {y} {width} {height}">
    <rect class="paper" x="{x}" y="{y}" width="{width}" height="{height}" fill="{paper}"/>
    <g class="park" role="img" aria-label="The pursuit curves">{shapes}</g>
    {band(escape, quiz).xml()}
    </svg>
    """
}

fn band(escape: Run, quiz: Quiz) -> Html {
  var figures = List<Html>()
  for i, figure in words.figures(escape) {
    figures.push("""
      <text x="{left}" y="{baseline(2 + i)}">{figure.label} {figure.value}</text>
      """)
  }

  var key = List<Html>()
  key.push(key_entry(0, "Fox", fox_ink, fox_curve_width, dashes: fox_dots))
  for i, breed in Breed.all {
    key.push(key_entry(1 + i, dog_label(breed, escape, quiz), ink(breed), dog_curve_width))
  }

  """
    <g class="band" transform="translate(0 {band_top})" font-family="{font}" font-size="19" fill="{text_ink}">
    <line x1="{left}" y1="1" x2="{right}" y2="1" stroke="{rule_ink}"/>
    <text x="{left}" y="{baseline(0) + 12}" font-size="32">{title(escape)}</text>
    {figures}
    {key}
    <text x="{left}" y="{baseline(5) + 16}" font-size="17" font-style="italic">{words.lines_and_rings}</text>
    </g>
    """
}

fn baseline(row: Int) -> Int { 42 + row * row_height }

fn key_entry(row: Int, label: Str, color: Literal, width: F64, dashes: Literal = "none") -> Html {
  """
    <g class="entry" transform="translate({key_left} {baseline(row)})">
    <line class="sample" y1="-6" x2="{sample_length}" y2="-6" stroke="{color}" stroke-width="{width}" stroke-dasharray="{dashes}" stroke-linecap="round"/>
    <text x="{sample_length + 14}">{label}</text>
    </g>
    """
}

fn dog_label(breed: Breed, escape: Run, quiz: Quiz) -> Text {
  spec real_habit = words.habit_name(habits.dealt(escape.deal)[Int(breed)])

  // The file can be saved before the answers are checked, and mustn't give them away.
  claim if not quiz.is_checked and not quiz.has_outfoxed(breed) { result == breed.dog_name }

  // Any other dog is given the habit that it was dealt, whatever was guessed.
  claim if quiz.is_checked or (quiz.has_outfoxed(breed) and quiz.is_judged_by(escape.deal)) {
    result == "{breed.dog_name}: {real_habit}"
  }

  habit = quiz.known_habit(breed, escape) else return breed.dog_name
  "{breed.dog_name}: {words.habit_name(habit)}"
}
