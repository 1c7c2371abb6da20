// The tracks of an escape, or of a try so far, and the question of which dog has which habit.
import extra/zoomable { Zoomable }
import ./drawing { Drawing }
import ./keepsakes { Keepsakes }
import ./naming { Naming }
import ./replay { Scrubber, Snapshot }
import ../game
import ../rules/run { Run }
import ../rules/runners { Breed }
import ../words

pub view Study(run: Run) {
  var spotlight: Breed? = none
  var tick: Size = run.chase.ticks
  live has_escaped = run.chase.outcome == :escaped
  live is_trying_guess =
    game.phase == :studying and @spotlight is some(breed) and game.quiz.guess(breed) is not none

  // The last moment is the curves alone, unless there's a guess to try against it. A chase that was
  // paused before its first tick has no curves, so it shows the runners.
  live is_replaying = @tick < run.chase.ticks or @is_trying_guess or @tick == 0

  <section id="study" class="study">
    <div class="bar">
      <h2 tabindex="-1" autofocus>
        if @has_escaped {
          "Escaped from {run.chase.park.title}"
        } else {
          "Tracks on {run.chase.park.title}"
        }
      </h2>
      for figure in words.figures(run) {
        <p class="figure">"{figure.label} " <b>{figure.value}</b></p>
      }
    </div>
    <Zoomable class="sheet" label="The drawing">
      <div class="board">
        <Drawing run={run} spotlight={@spotlight}/>
        if @is_replaying {
          <Snapshot frame={run.frames[@tick]} spotlight={@spotlight} quiz={game.quiz}/>
        }
      </div>
    </Zoomable>
    <div class="tools">
      <Scrubber tick={edit @tick} last={run.chase.ticks}/>
      if @has_escaped { <Keepsakes escape={run} quiz={game.quiz}/> } else { <WaysBack/> }
    </div>
    <p class="legend">
      if @is_replaying {
        "A dashed line joins a dog to its target, a thick one is the way it faces, and the next gate is yellow."
        if game.quiz.is_checked {
          " The crosshairs are its aim."
        } else if Breed.all.any(breed => game.quiz.has_outfoxed(breed)) {
          " Crosshairs are an outfoxed dog's aim."
        }
      } else {
        "The dots are the fox. {words.lines_and_rings}"
      }
      if not game.quiz.is_checked {
        " In a replay, a traced dog shows where it would aim if your guess were true."
      }
    </p>
  </section>
  <aside><Naming spotlight={edit @spotlight}/></aside>
}

view WaysBack() {
  if game.can_keep_running {
    <button class="primary" on.click={game.start()}>"Keep running"</button>
  }
  <button
    class={if game.can_keep_running { "ghost" } else { "primary" }}
    on.click={game.try_again()}
  >
    "Try again"
  </button>
}
