import browser
import icons { Icon }
import widgets/dialog
import widgets/shortcuts
import widgets/toasts
import ./address
import ./awards
import ./controls
import ./game
import ./layout { BrowserLayout, Layout }
import ./rules/chase { Chase }
import ./rules/habits
import ./rules/quiz { Quiz }
import ./rules/runners { Dog }
import ./rules/share
import ./sound
import ./views/calling
import ./views/guide { HabitGuide }
import ./views/help { Help }
import ./views/pack { Pack }
import ./views/parks { ParkPicker }
import ./views/stage { Stage }
import ./views/study { Study }

with Layout = BrowserLayout {}

// The habits are secret. Apart from the chase itself, no view, handler or task can ask for one
// except through the quiz, which only judges calls until the player has had it checked.
claim never uses Dog.secret_habit except [Chase.step, Quiz.call, Quiz.answer, Quiz.aim]
claim never uses habits.dealt except [Chase.new]
claim never uses Quiz.check except [game.check_guesses]

// Nor can they make up a dog with a known habit, to see whether it equals a real one.
claim never uses Dog.new except [Chase.new]

// A call can't be taken back, so the player is always asked first.
claim never uses Quiz.call except [game.call, game.restore_escape]
claim before game.call(_) { dialog.confirm returned true }

// A dog is outfoxed only by a call, or by playing again a chase that had one.
claim never uses Dog.outfoxed except [Quiz.call, Quiz.another_try, share.decode]

// A new round clears the escape that the tab keeps, so if that's unchecked, the player is asked
// first.
claim before game.new_round(_) {
  game.keeps_unchecked_escape returned false or dialog.confirm returned true
}

// Only these write to storage, so other code can't clear it by another way.
claim never uses Storage.set except [
  game.new_round,
  game.keep_escape,
  awards.award,
  sound.toggle,
]

type Shortcut = pause | mute | help

live commands = [
  shortcuts.Command { id: Shortcut.pause, label: "Pause or carry on", keys: "p" },
  shortcuts.Command { id: Shortcut.mute, label: "Turn the sound off or on", keys: "m" },
  shortcuts.Command { id: Shortcut.help, label: "Show this help", keys: "?" },
]

var listener = shortcuts.Listener()
var shows_help = false
var restarts = 0

fn open_help() {
  game.pause()
  @shows_help = true
}

fn press_key(event: KeyEvent) {
  if game.phase == :running { controls.press(event) }
  if event.repeat { return }
  match @listener.press(event, @commands) else return {
    :pause => game.toggle_pause()
    :mute => sound.toggle()
    :help => open_help()
  }
}

task open_escape {
  restart on @restarts

  code = address.code() else {
    game.restore_escape()
    return
  }

  match share.decode(code) {
    some(escape) => game.show(escape)
    none => {
      instead = if game.restore_escape() { "your own" } else { "a new game" }
      toasts.show("That link doesn't hold a whole escape, so here's {instead}.", kind: :warning)
    }
  }
}

// Back and Forward can bring this page back just as it was left, without loading it.
task catch_up {
  loop {
    shown = await window.next_pageshow()
    if not shown.persisted { continue }

    // A question that was left open may no longer be the right one.
    parks.visit.stop()
    calling.ask_to_call.stop()
    if game.start_over_if_stale() {
      @shows_help = false
      @restarts += 1
    }
  }
}

view Page() {
  <div
    class="page light"
    class.running={game.phase == :running}
    on.keydown={press_key(event)}
    on.keyup={controls.release(event)}
  >
    <Header/>
    <main>
      if game.phase is :studying | :escaped {
        <Study key={@restarts} run={game.run}/>
      } else {
        <Stage/>
        <aside>
          <Pack dogs={game.run.chase.field.dogs}/>
          <div class="bar"><h2>"Which dog has which habit?"</h2></div>
          <HabitGuide/>
        </aside>
      }
    </main>
    if @shows_help {
      <Help on.close={@shows_help = false}><shortcuts.Sheet commands={@commands}/></Help>
    }
    <dialog.ConfirmDialog/>
    <toasts.ToastList/>
  </div>
}

view Header() {
  <header>
    <h1>"Four Ways to Chase"</h1>
    <ParkPicker/>
    <button
      class="ghost icon"
      aria-label="Mute"
      aria-pressed={sound.is_muted}
      on.click={sound.toggle()}
    >
      <Icon name={if sound.is_muted { icons.volume_x } else { icons.volume_2 }}/>
    </button>
    <button class="ghost icon" aria-label="Help" on.click={open_help()}>
      <Icon name={icons.circle_help}/>
    </button>
  </header>
}
