// There are three rosettes to win in each park.
import json { Json }
import ./park { Park }
import ./quiz { Quiz }
import ./run { Run }
import ./runners

pub table Rosette | title: Str | how: Str {
  escape          | "Escape"   | "Get out with the ball"
  spiral          | "Spiral"   | "Keep all four chasing each other for 3 s"
  insight         | "Insight"  | "Name all four habits, with no wrong call"
}

pub Rosette is Json

pub fn Rosette.is_earned(self, run: Run, quiz: Quiz) -> Bool {
  spec has_escaped = run.chase.outcome == :escaped
  spec is_all_named = every dog in run.chase.field.dogs {
    quiz.guess(dog.breed) == dog.secret_habit()
  }

  spec is_faultless = every made in quiz.calls {
    if made is some(call) { call.is_right }
  }

  claim if self == :escape { result == has_escaped }
  claim if self == :spiral {
    result == (has_escaped and run.longest_spiral >= 3 * runners.ticks_per_second)
  }

  claim if self == :insight {
    result == (has_escaped and quiz.is_checked and is_all_named and is_faultless)
  }

  if run.chase.outcome != :escaped { return false }
  match self {
    :escape => true
    :spiral => run.has_spiraled()
    :insight => quiz.is_checked and quiz.score(run.chase.field) == 4 and not quiz.has_wrong_call()
  }
}

type Prize { place: Park, rosette: Rosette }
pub Prize is Json

// All that the player has won, which is saved in the browser.
pub type Cabinet { prizes: List<Prize> = [] }
pub Cabinet is Json

pub fn Cabinet.new() -> Cabinet { Cabinet {} }

pub fn Cabinet.has(self, place: Park, rosette: Rosette) -> Bool {
  @prizes.has(Prize { place, rosette })
}

pub fn Cabinet.add(edit self, place: Park, rosette: Rosette) {
  claim @has(place, rosette)
  claim every prize in old @prizes { @prizes.has(prize) }
  claim every prize in @prizes {
    prize == Prize { place, rosette } or (old @prizes).has(prize)
  }

  if not @has(place, rosette) { @prizes.push(Prize { place, rosette }) }
}

// The first park that the player hasn't escaped from.
pub fn Cabinet.next_park(self) -> Park {
  Park.all.first_where(place => not @has(place, :escape)) else :green
}
