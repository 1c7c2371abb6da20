// What an escape leaves behind: its drawing, and the question of which dog had which habit.
import extra/zoomable { Zoomable }
import ./drawing { Drawing }
import ./keepsakes { Keepsakes }
import ./naming { Naming }
import ./replay { Scrubber, Snapshot }
import ../game
import ../rules/run { Run }
import ../rules/runners { Breed }
import ../words

pub view Study(escape: Run) {
  var spotlight: Breed? = none
  var tick: Size = escape.chase.ticks
  live is_replaying = @tick < escape.chase.ticks

  <section id="study" class="study">
    <div class="bar">
      <h2 tabindex="-1" autofocus>"Escaped from {escape.chase.park.title}"</h2>
      <p class="figure">"Time " <b>{words.seconds(escape.chase.ticks)}</b></p>
      <p class="figure">"Brushes " <b>{escape.brushes()}</b></p>
      <p class="figure">"Longest spiral " <b>{words.seconds(escape.longest_spiral)}</b></p>
    </div>
    <Zoomable class="sheet" label="The drawing">
      <div class="board">
        <Drawing escape={escape} spotlight={@spotlight}/>
        if @is_replaying {
          <Snapshot frame={escape.frames[@tick]} spotlight={@spotlight} quiz={game.quiz}/>
        }
      </div>
    </Zoomable>
    <div class="tools">
      <Scrubber tick={edit @tick} last={escape.chase.ticks}/><Keepsakes escape={escape}/>
    </div>
    <p class="legend">
      if @is_replaying {
        "A dashed line joins a dog to its target, a thick one is the way it faces, and the next gate is yellow."
        if game.quiz.is_checked { " The crosshairs are its aim." }
      } else {
        "The dots are the fox. Fine lines join a dog to its target, and a ring marks a change of target."
      }
    </p>
  </section>
  <aside><Naming spotlight={edit @spotlight}/></aside>
}
