import widgets/dialog
import ./guide { BrushDiagram, HabitGuide }
import ../game

pub var is_open = false

pub fn open() {
  game.pause()
  @is_open = true
}

pub fn close() { @is_open = false }

// Its children are the list of keyboard shortcuts.
pub view Help(children: view()) {
  <dialog.Dialog class="help" aria-label="How to play" on.close={close()}>
    <div class="stack">
      <div class="row">
        <h2>"How to play"</h2>
        <button class="primary small end" on.click={close()}>"Got it"</button>
      </div>
      <p>
        "You're the fox. Take the gates in order, from either side, and get out within a minute. "
        "The fox runs toward your pointer or finger, or follows the arrow keys or W, A, S and D. "
        "Hedges slow everyone down."
      </p>
      <h3>"Brush past a dog"</h3>
      <BrushDiagram/>
      <p>
        "A dog with a red fan is chasing you, and will take the ball if you get under its nose. "
        "Cross the fan sideways, and it goes after the closest dog instead. "
        "But cross a white fan, and that dog is after you again, unless it's outfoxed. "
        "Dogs distract each other that way too. "
        "After each switch, a dog's fan goes for a moment while it does a double take."
      </p>
      <p>"Keep all four chasing each other for three seconds, and you've made a spiral."</p>
      <h3>"Learn the habits"</h3>
      <p>
        "Each dog is secretly dealt one of these. When you escape, you'll be asked who had which."
      </p>
      <HabitGuide/>
      <h3>"Call a habit"</h3>
      <p>
        "After a pause or a loss, choose “Study the tracks”. Guesses are free: give a dog a habit, "
        "trace it and replay, and you'll see where it would aim. When you're sure, press “Call it”. "
        "Each dog can be called once in a deal, and trying again keeps your calls."
      </p>
      <p>
        "A right call outfoxes the dog. It gets a ring of stars, crosshairs show its aim, and once it's "
        "chasing another dog it never comes back to you. Until then, it can still take the ball. "
        "After a wrong call, you can't win the Insight rosette in that deal."
      </p>
      children()
    </div>
  </dialog.Dialog>
}
