// An escape as text for a link. A chase always plays out the same way, so the text needs only the
// edition of the rules, the park, the deal and a letter for each of the fox's turns. Among those is
// a digit for each dog that was outfoxed, just before the first turn on which that counted.
import ./habits { Deal, Edition }
import ./park { Park }
import ./run { Run }
import ./runners { Breed, fox_turn_limit }

// These stand for the turns from the hardest left to the hardest right.
const letters = "abcdefghijklmnopq"

expect letters.size == 2 * fox_turn_limit + 1

// These stand for the breeds.
const digits = "1234"

expect digits.size == Breed.all.size

table prefix(edition: Edition) -> Str {
  :first  => ""
  :second => "2-"
}

pub fn encode(escape: Run) -> Text {
  var code = "{prefix(escape.chase.edition)}{escape.chase.park.name}-{escape.deal}-"
  var outfoxed = List<Breed>()
  for i in 1..escape.frames.size {
    for dog in escape.frames[i - 1].field.dogs {
      if dog.is_outfoxed and not outfoxed.has(dog.breed) {
        outfoxed.push(dog.breed)
        code.push_char(Char(digits[Int(dog.breed)]))
      }
    }

    turn = escape.frames[i].field.fox.heading - escape.frames[i - 1].field.fox.heading
    code.push_char(Char(letters[(turn + fox_turn_limit).floor_mod(360)]))
  }

  code
}

// This is none unless the turns lead to an escape, and stop there.
pub fn decode(code: Str) -> Run? {
  claim if result is some(escape) { escape.chase.outcome == :escaped }

  edition = try Edition.all.last_where(edition => code.starts_with(prefix(edition)))
  [place, deal, turns] = (try code.strip_prefix(prefix(edition))).split('-').list() else return none
  var run = Run(try Park.from_name(place), try Deal.of(try deal.to_int()), edition: edition)
  for letter in turns.bytes {
    if run.chase.outcome is not none { return none }
    if digits.find(letter) is some(index) {
      if run.chase.field.dogs[index].is_outfoxed { return none }
      run.outfox(Breed.all[index])
    } else {
      turn = (try letters.find(letter)) - fox_turn_limit
      run.step((run.chase.field.fox.heading + turn).floor_mod(360))
    }
  }

  if run.chase.outcome == :escaped { run } else { none }
}
