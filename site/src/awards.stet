// The rosettes that the player has won, which the browser keeps for all of its tabs.
import storage
import ./rules/quiz { Quiz }
import ./rules/rosettes { Cabinet, Rosette }
import ./rules/run { Run }

live stored_cabinet = storage.slot("rosettes", Cabinet())
pub live cabinet = @stored_cabinet.value

pub fn award(run: Run, quiz: Quiz) {
  place = run.chase.park
  for rosette in Rosette.all {
    if rosette.is_earned(run, quiz) { @stored_cabinet.change(it => it.add(place, rosette)) }
  }
}

// A page that's been left doesn't hear of what other pages win.
pub fn read_again() { @stored_cabinet.read_again() }
