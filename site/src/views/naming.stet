// The cards on which the player names each dog's habit, and then sees the answers.
import icons { Icon }
import page { Rect }
import ./calling { CallButton, Called }
import ./parks { Prizes }
import ./portraits { Portrait }
import ../game
import ../layout { Layout }
import ../rules/runners { Breed, Dog, Habit }
import ../words

pub view Naming(edit spotlight: Breed?) {
  var pressed_spot: Rect? = none
  live score = game.quiz.score(game.run.chase.field)

  // The check puts other buttons where its own was, so that spot is covered against a second press.
  action check() {
    skip if running

    @pressed_spot = Layout.box_of("#check")
    game.check_guesses()
    Window.focus("verdict")
    await sleep(1500ms)
    @pressed_spot = none
  }

  <div class="bar">
    <h2 id="verdict" tabindex="-1">
      if game.quiz.is_checked { "You named {@score} of 4" } else { "Name each dog's habit" }
    </h2>
  </div>
  if game.phase == :studying {
    <p class="stakes">
      "Guesses are free, but each dog can be called only once. A right call outfoxes it, and a wrong one loses Insight."
    </p>
  }
  for dog in game.run.chase.field.dogs key dog.breed {
    <Question dog={dog} spotlight={edit @spotlight}/>
  }
  if game.quiz.is_checked {
    <Prizes/>
  } else {
    if game.phase == :escaped {
      <button
        id="check"
        class="primary onward"
        disabled={not game.quiz.is_complete()}
        on.click={check()}
      >
        "Check my answers"
      </button>
    }
    for habit in Habit.all {
      <p class="reminder"><b>"{words.habit_name(habit)}. "</b> {words.habit_sign(habit)}</p>
    }
  }
  if @pressed_spot is some(spot) { <Cover spot={spot}/> }
}

// A press on it leaves the focus where it is.
view Cover(spot: Rect) {
  <div
    class="cover"
    style.left="{spot.x}px"
    style.top="{spot.y}px"
    style.width="{spot.width}px"
    style.height="{spot.height}px"
    on.mousedown={event.prevent_default()}
  ></div>
}

view Question(dog: Dog, edit spotlight: Breed?) {
  live is_traced = @spotlight == dog.breed

  <div
    class="question {dog.breed.name}"
    class.lit={@is_traced}
    role="group"
    aria-label={dog.breed.dog_name}
  >
    <div class="who">
      <Portrait breed={dog.breed}/>
      <h3>{dog.breed.dog_name}</h3>
      <button
        class="ghost small"
        aria-label="Trace {dog.breed.dog_name}"
        aria-pressed={@is_traced}
        on.click={
          @spotlight = if @is_traced { none } else { dog.breed }
          Window.scroll_into_view("study")
        }
      >
        <Icon name={icons.search}/> "Trace"
      </button>
      if game.phase == :studying and game.quiz.call_of(dog.breed) is none {
        <CallButton breed={dog.breed}/>
      }
    </div>
    if game.quiz.is_checked { <Answer dog={dog}/> } else { <Choices breed={dog.breed}/> }
    <Called breed={dog.breed}/>
  </div>
}

view Choices(breed: Breed) {
  <div class="choices">
    for habit in Habit.all {
      <button
        aria-label="{breed.dog_name}: {words.habit_name(habit)}"
        aria-pressed={game.quiz.guess(breed) == habit}
        disabled={not game.quiz.can_choose(breed, habit)}
        on.click={game.guess(breed, habit)}
      >
        {words.habit_name(habit)}
      </button>
    }
  </div>
}

view Answer(dog: Dog) {
  habit = game.quiz.answer(dog) else return
  guess = game.quiz.guess(dog.breed) else return

  <p class="answer">
    <b>{words.habit_name(habit)}</b>
    if guess == habit {
      <span class="success"><Icon name={icons.check}/> "Right"</span>
    } else {
      <span class="danger"><Icon name={icons.x}/> "You said: {words.habit_name(guess)}"</span>
    }
  </p>
}
