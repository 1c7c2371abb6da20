// What an escape leaves behind: its drawing, and the question of which dog had which habit.
import extra/zoomable { Zoomable }
import ./drawing { Drawing }
import ./naming { Naming }
import ../rules/run { Run }
import ../rules/runners { Breed }
import ../words

pub view Study(escape: Run) {
  var spotlight: Breed? = none

  <section class="study">
    <div class="bar">
      <h2>"Escaped from {escape.chase.park.title}"</h2>
      <p class="figure">"Time " <b>{words.seconds(escape.chase.ticks)}</b></p>
      <p class="figure">"Brushes " <b>{escape.brushes()}</b></p>
      <p class="figure">"Longest spiral " <b>{words.seconds(escape.longest_spiral)}</b></p>
    </div>
    <Zoomable class="sheet" label="The drawing">
      <div class="board"><Drawing escape={escape} spotlight={@spotlight}/></div>
    </Zoomable>
    <p class="legend">
      "The dots are the fox. Fine lines join a dog to its target, and a ring marks a switch."
    </p>
  </section>
  <aside><Naming spotlight={edit @spotlight}/></aside>
}
