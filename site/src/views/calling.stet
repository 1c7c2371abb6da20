// The button that calls a dog's habit, and what its cards say afterward.
import icons { Icon }
import widgets/dialog
import ../game
import ../rules/runners { Breed }
import ../words

pub view CallButton(breed: Breed) {
  <button
    class="small"
    aria-label="{breed.dog_name}: Call it"
    disabled={game.quiz.guess(breed) is none}
    on.click={ask_to_call(breed)}
  >
    "Call it"
  </button>
}

pub action ask_to_call(breed: Breed) {
  skip if running

  habit = game.quiz.guess(breed) else return
  name = breed.dog_name
  question = "Call {name} “{words.habit_name(habit)}”?"
  stakes =
    "If you're right, {name} is outfoxed, and won't come back to you once chasing another dog. "
      + "If you're wrong, you can't win Insight in this deal. "
      + "Either way, you can't call {name} again."

  if await dialog.confirm(question, detail: stakes, accept: "Call it", decline: "Not yet") {
    game.call(breed)
    Window.focus("called-{breed.name}")
  }
}

pub view Called(breed: Breed) {
  call = game.quiz.call_of(breed) else return

  <p id="called-{breed.name}" class="called" class.danger={not call.is_right} tabindex="-1">
    if call.is_right {
      <Icon name={icons.star}/> "Outfoxed: {words.habit_name(call.habit)}"
    } else {
      <Icon name={icons.x}/> {words.habit_denied(call.habit)}
    }
  </p>
}
