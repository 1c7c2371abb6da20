import icons { Icon }
import widgets/dialog
import widgets/shortcuts
import widgets/toasts
import ./awards
import ./controls
import ./game
import ./keeping
import ./layout { BrowserLayout, Layout }
import ./rules/chase { Chase }
import ./rules/habits
import ./rules/quiz { Quiz }
import ./rules/runners { Dog }
import ./rules/share
import ./sound
import ./views/guide { HabitGuide }
import ./views/help { Help }
import ./views/inks
import ./views/pack { Pack }
import ./views/parks { ParkPicker }
import ./views/stage { Stage }
import ./views/study { Study }

with Layout = BrowserLayout {}

// The habits are secret. Apart from the chase itself, no view, handler or task can ask for one
// except through the quiz, which only judges calls until the player has had it checked.
claim never uses Dog.secret_habit except [Chase.step, Quiz.call, Quiz.answer, Quiz.aim]
claim never uses habits.dealt except [Chase.new]
claim never uses Quiz.check except [game.check_guesses, keeping.restored_quiz]

// Nor can they make up a dog with a known habit, to see whether it equals a real one.
claim never uses Dog.new except [Chase.new]

// A call can't be taken back, so the player is always asked first.
claim never uses Quiz.call except [game.call, keeping.restored_quiz]
claim before game.call(_) { dialog.confirm returned true }

// A dog is outfoxed only by a call, or by playing again a chase that had one.
claim never uses Dog.outfoxed except [Quiz.call, Quiz.another_try, share.decode]

// A new round clears the escape that the tab keeps, so if that's unchecked, the player is asked
// first.
claim before keeping.new_round(_) {
  keeping.has_unchecked_escape returned false or dialog.confirm returned true
}

// Nor can other code put a round, or another escape, in its place on the screen.
claim never uses game.deal except [keeping.new_round, keeping.start_over]
claim never uses game.show except [keeping.open]

// Only these write to storage, so other code can't clear it by another way.
claim never uses Storage.set except [keeping.new_round, keeping.save, awards.award, sound.toggle]

type Shortcut = pause | mute | help

live commands = [
  shortcuts.Command { id: Shortcut.pause, label: "Pause or carry on", keys: "p" },
  shortcuts.Command { id: Shortcut.mute, label: "Turn the sound off or on", keys: "m" },
  shortcuts.Command { id: Shortcut.help, label: "Show this help", keys: "?" },
]

var listener = shortcuts.Listener()

fn press_key(event: KeyEvent) {
  if game.phase == :running { controls.press(event) }
  if event.repeat { return }
  match @listener.press(event, @commands) else return {
    :pause => game.toggle_pause()
    :mute => sound.toggle()
    :help => help.open()
  }
}

view Page() {
  <div
    class="page light"
    style.--paper={inks.paper}
    style.--rule={inks.rule_ink}
    style.--fox-ink={inks.fox_ink}
    style.--greyhound-ink={inks.ink(:greyhound)}
    style.--dalmatian-ink={inks.ink(:dalmatian)}
    style.--poodle-ink={inks.ink(:poodle)}
    style.--corgi-ink={inks.ink(:corgi)}
    on.keydown={press_key(event)}
    on.keyup={controls.release(event)}
  >
    <Header/>
    <main>
      if game.phase is :studying | :escaped {
        // Back can put one escape straight in another's place. The key makes Study forget the
        // moment and the dog that were chosen in the first.
        <Study key={game.round_number} run={game.run}/>
      } else {
        <Stage/>
        <aside>
          <Pack dogs={game.run.chase.field.dogs}/>
          <div class="bar"><h2>"Which dog has which habit?"</h2></div>
          <HabitGuide/>
        </aside>
      }
    </main>
    if help.is_open { <Help><shortcuts.Sheet commands={@commands}/></Help> }
    <dialog.ConfirmDialog/>
    <toasts.ToastList/>
  </div>
}

view Header() {
  <header>
    <h1>"Four Ways to Chase"</h1>
    <ParkPicker/>
    <button
      class="ghost icon"
      aria-label="Mute"
      aria-pressed={sound.is_muted}
      on.click={sound.toggle()}
    >
      <Icon name={if sound.is_muted { icons.volume_x } else { icons.volume_2 }}/>
    </button>
    <button class="ghost icon" aria-label="Help" on.click={help.open()}>
      <Icon name={icons.circle_help}/>
    </button>
  </header>
}
