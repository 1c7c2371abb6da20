// Choosing a park, and the rosettes that have been won.
import icons { Icon }
import ../awards
import ../game
import ../keeping
import ../rules/park { Park }
import ../rules/rosettes { Rosette }

pub view ParkPicker() {
  <nav aria-label="Parks">
    for place in Park.all {
      won = Rosette.all.filter(rosette => awards.cabinet.has(place, rosette))
      <button
        class="ghost"
        aria-label="{place.title}, {won.size.with_noun("rosette")}"
        aria-pressed={game.run.chase.park == place}
        on.click={keeping.leave_for(place)}
      >
        {place.title}
        <span>
          for rosette in Rosette.all { <Ribbon rosette={rosette} is_won={won.has(rosette)}/> }
        </span>
      </button>
    }
  </nav>
}

// What this round has earned, and where to go next.
pub view Prizes() {
  live place = game.run.chase.park

  if game.is_from_link {
    <button class="primary onward" on.click={keeping.leave_for(@place)}>
      "Try this park yourself"
    </button>
  } else {
    <ul class="prizes">
      for rosette in Rosette.all {
        is_won = rosette.is_earned(game.run, game.quiz)
        <li>
          <Ribbon rosette={rosette} is_won={is_won}/>
          <p>
            <b>
              {rosette.title} if not is_won { ": not this time" }
            </b> <small>{rosette.how}</small>
          </p>
        </li>
      }
    </ul>
    if @place.next() is some(next) {
      <button class="primary onward" on.click={keeping.leave_for(next)}>
        "On to {next.title}"
      </button>
    }
    <button class="ghost onward" on.click={keeping.leave_for(@place)}>"Deal again here"</button>
  }
}

view Ribbon(rosette: Rosette, is_won: Bool) {
  <span class="ribbon ribbon-{rosette.name}" class.won={is_won}><Icon name={icons.award}/></span>
}
