// The park as it's played, with a card over it whenever the chase isn't on.
import icons { Icon }
import ./guide { BrushDiagram }
import ./lawn { Lawn }
import ./scenery { Scenery }
import ./sight { KeptInView }
import ../controls
import ../game
import ../rules/chase { closing_time }
import ../rules/run { spiral_goal }
import ../rules/runners { ticks_per_second }

pub view Stage() {
  <KeptInView parts={[".clock", ".board"]}>
    <Scoreboard/>
    <div class="stage" class.moving={game.phase == :running and game.countdown == 0}>
      <div
        class="board"
        on.pointerdown={controls.point(event)}
        on.pointermove={controls.point(event)}
      >
        <Scenery place={game.run.chase.park}/>
        <Lawn run={game.run} quiz={game.quiz} blend={game.blend}/>
      </div>
      if game.phase == :running and game.run.spiral_ticks > 0 {
        <SpiralMeter ticks={game.run.spiral_ticks}/>
      }
      match game.phase {
        :ready => <Welcome/>
        :running => if game.countdown > 0 {
          <p class="countdown" key={game.countdown}>{game.countdown}</p>
        }
        :paused => <Card title="Paused" button="Keep running" on.press={game.start()}>
          if sight.was_out_of_view {
            <p>"Part of the park was out of view. Zoom out, or make the window larger."</p>
          } else {
            <p>"The dogs are getting their breath back."</p>
          }
        </Card>
        :lost => <Loss/>
        :studying | :escaped => {}
      }
    </div>
  </KeptInView>
}

view Scoreboard() {
  live seconds_left = (closing_time - game.run.chase.ticks).ceil_div(ticks_per_second)

  <div class="bar">
    <h2>{game.run.chase.park.title}</h2>
    <p class="gates">
      "Gates " <b>"{game.run.chase.gates_passed} of {game.run.chase.course.gates.size}"</b>
    </p>
    <p class="clock" class.danger={@seconds_left <= 10}>"Closes in " <b>"{@seconds_left} s"</b></p>
    <button
      class="ghost icon small"
      aria-label="Pause"
      disabled={game.phase != :running}
      on.click={game.pause()}
    >
      <Icon name={icons.pause}/>
    </button>
  </div>
}

view SpiralMeter(ticks: Int) {
  <p class="spiral" class.earned={ticks >= spiral_goal}>
    if ticks >= spiral_goal {
      "A spiral! They're all chasing each other."
    } else {
      "Nobody is chasing you…"
      <progress aria-label="Time toward a spiral" max={spiral_goal} value={ticks}></progress>
    }
  </p>
}

view Welcome() {
  <Card title="You have the ball. They want it back." button="Run!" on.press={game.start()}>
    <p>
      "Take the gates in order, and get out. Each dog has a secret way to chase, so watch them."
    </p>
    <BrushDiagram/>
    <p>"Swerve " <b>"across a dog's red fan"</b> " to send it after another dog."</p>
    <p>
      "Pause to study the tracks, and " <b>"call a dog's habit"</b> " to keep it from coming back."
    </p>
    <small>"Steer with the pointer, a finger or the arrow keys."</small>
  </Card>
}

view Loss() {
  if game.run.chase.outcome is some(:caught(breed)) {
    <Setback title="{breed.dog_name} got the ball back">
      "When a red fan is about to reach you, swerve so that you run across it, and not along it."
    </Setback>
  } else {
    <Setback title="The park has closed">"You have one minute to get out."</Setback>
  }
}

view Setback(title: Str, children: view()) {
  <Card title={title} button="Try again" on.press={game.try_again()}>
    <p>children()</p>
    <small>"The dogs will keep the same habits."</small>
  </Card>
}

view Card(title: Str, button: Str, children: view(), on.press) {
  <div class="notice" role="group" aria-label={title}>
    <h2>{title}</h2>
    children()
    <div class="row">
      <button class="primary" autofocus on.click={on.press()}>{button}</button>
      if game.phase is :paused | :lost {
        <button on.click={game.study()}>"Study the tracks"</button>
      }
    </div>
  </div>
}
