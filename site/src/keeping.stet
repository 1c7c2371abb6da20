// The player's own escape, and how far they've got with naming its habits. The tab keeps it until
// the next round, so that a reload or Back neither loses it nor gives a second try at the answers.
import browser
import json { Json }
import storage
import widgets/dialog
import widgets/toasts
import ./address
import ./awards
import ./game
import ./rules/park { Park }
import ./rules/quiz { Call, Quiz }
import ./rules/run { Run }
import ./rules/runners { Breed, Habit }
import ./rules/share
import ./views/calling
import ./views/help

data KeptEscape { code: Text, guesses: List<Habit?>, is_checked: Bool, calls: List<Call?> = [] }
KeptEscape is Json

live stored_escape = storage.slot<KeptEscape?>("escape", none, area: :session)

// The game calls this whenever the player's own escape or its answers may have changed.
pub fn save() {
  if game.is_from_link or game.phase != :escaped { return }
  address.clear()
  @stored_escape.set(KeptEscape {
    code: share.encode(game.run),
    guesses: Breed.all.map(breed => game.quiz.guess(breed)),
    is_checked: game.quiz.is_checked,
    calls: game.quiz.calls,
  })
}

// It may be on the screen, or behind a friend's link.
fn has_unchecked_escape() -> Bool {
  @stored_escape.value is some(kept) and not kept.is_checked and share.decode(kept.code) is not none
}

task open_on_load { open() }

// A page opens on its link's escape, or else on the player's own. With neither, it stays a new
// game.
fn open() {
  code = address.code() else {
    open_own_escape()
    return
  }

  match share.decode(code) {
    some(escape) => game.show(escape, Quiz(), is_from_link: true)
    none => {
      instead = if open_own_escape() { "your own" } else { "a new game" }
      toasts.show("That link doesn't hold a whole escape, so here's {instead}.", kind: :warning)
    }
  }
}

// Returns false if the tab keeps no escape that can be read.
fn open_own_escape() -> ignorable Bool {
  kept = @stored_escape.value else return false
  escape = share.decode(kept.code) else return false
  game.show(escape, restored_quiz(kept, escape), is_from_link: false)

  // The browser may have refused to store these at the check, so it's given another chance.
  if kept.is_checked {
    save()
    awards.award(game.run, game.quiz)
  }

  true
}

// The calls are made again at the start of the chase, since none can be made after an escape. The
// wrong ones go first, because a right one keeps its habit from every other dog.
fn restored_quiz(kept: KeptEscape, escape: Run) -> Quiz {
  var quiz = Quiz(), first_try = Run(escape.chase.park, escape.deal)
  for is_right in [false, true] {
    for breed in Breed.all {
      if kept.calls.get(Int(breed)) is some(some(made)) and made.is_right == is_right {
        quiz.choose(breed, made.habit)
        quiz.call(breed, edit first_try)
      }
    }
  }

  for breed in Breed.all {
    if kept.guesses.get(Int(breed)) is some(some(habit)) { quiz.choose(breed, habit) }
  }

  if kept.is_checked { quiz.check() }
  quiz
}

// Back and Forward can bring this page back just as it was left, without loading it. Meanwhile,
// another page of the tab may have changed its escape.
task catch_up {
  loop {
    shown = await window.next_pageshow()
    if not shown.persisted { continue }

    // A question that was left open may no longer be the right one.
    leave_for.stop()
    calling.ask_to_call.stop()

    @stored_escape.read_again()
    awards.read_again()

    // It's stale if it shows the player's own escape, or could be played over an unchecked one.
    if not game.is_from_link and (game.phase == :escaped or has_unchecked_escape()) { start_over() }
  }
}

// This leaves the page as a reload would.
fn start_over() {
  help.close()
  game.deal(awards.cabinet.next_park())
  open()
}

// Starts a new round, but asks first if that would leave an escape's habits unnamed.
pub action leave_for(place: Park) {
  skip if running

  would_clear_own = has_unchecked_escape()
  if would_clear_own or (game.phase == :escaped and not game.quiz.is_checked) {
    question = if would_clear_own and game.is_from_link {
      "Leave your own escape without naming the habits?"
    } else {
      "Leave without naming the habits?"
    }

    if not await dialog.confirm(question, accept: "Leave") { return }
  }

  new_round(place)
}

fn new_round(place: Park) {
  game.deal(place)
  address.clear()
  if @stored_escape.value is not none { @stored_escape.set(none) }
}
