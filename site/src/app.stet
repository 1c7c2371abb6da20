import widgets/shortcuts
import ./controls
import ./game
import ./views/guide { HabitGuide }
import ./views/pack { Pack }
import ./views/stage { Stage }

type Shortcut = pause

live commands = [shortcuts.Command { id: Shortcut.pause, label: "Pause or carry on", keys: "p" }]

var listener = shortcuts.Listener()

fn press_key(event: KeyEvent) {
  if game.phase == :running { controls.press(event) }
  if event.repeat { return }
  match @listener.press(event, @commands) else return {
    :pause => game.toggle_pause()
  }
}

view Page() {
  <div class="page light" on.keydown={press_key(event)} on.keyup={controls.release(event)}>
    <header><h1>"Four Ways to Chase"</h1></header>
    <main>
      <Stage/>
      <aside>
        <Pack dogs={game.run.chase.field.dogs}/>
        <div class="bar"><h2>"Which dog has which habit?"</h2></div>
        <HabitGuide/>
      </aside>
    </main>
  </div>
}
