// One moment of a chase, drawn over its curves, and the controls that choose the moment.
import icons { Icon }
import ./animals
import ./drawing { is_dimmed }
import ./marks { Aim, GuessedAim, Stars }
import ../picture
import ../rules/geometry { pixel }
import ../rules/quiz { Quiz }
import ../rules/run { Frame }
import ../rules/runners { Breed, Dog, ticks_per_second }
import ../words

const nose_line = 110 * pixel

pub view Snapshot(frame: Frame, spotlight: Breed?, quiz: Quiz) {
  <svg class="snapshot" viewBox={picture.view_box} aria-hidden="true">
    <circle class="exit" r="24" transform={picture.at(frame.exit)}/>
    for dog in frame.field.dogs key dog.breed {
      dimmed = is_dimmed(dog.breed, spotlight)
      <g class="{dog.breed.name}" class.dimmed={dimmed}>
        if not dimmed { <Evidence dog={dog} frame={frame}/> }
        if quiz.shows_outfoxed(dog) { <Stars around={dog.body.position}/> }
        <g class="dog" transform={picture.placement(dog.body)}><animals.Dog breed={dog.breed}/></g>
      </g>
    }
    <g class="fox" transform={picture.placement(frame.field.fox)}><animals.Fox/></g>
    // An aim is often right on a runner, so these go on top.
    for dog in frame.field.dogs key dog.breed {
      aim = quiz.aim(dog, frame) else continue
      dimmed = is_dimmed(dog.breed, spotlight)

      // An outfoxed dog's aim is drawn all through a replay, even before the moment of its call.
      if not dimmed or quiz.has_outfoxed(dog.breed) {
        <g class="{dog.breed.name}" class.dimmed={dimmed}><Aim point={aim}/></g>
      }
    }
    if spotlight is some(breed) and quiz.guessed_aim(frame.field.dog(breed), frame) is some(aim) {
      <g class="{breed.name}"><GuessedAim point={aim}/></g>
    }
  </svg>
}

// A habit shows in the difference between where a dog's target is and where its nose points.
view Evidence(dog: Dog, frame: Frame) {
  here = dog.body.position

  <path class="to-target" d={picture.line_through([here, frame.field.body(dog.target).position])}/>
  <path class="nose" d={picture.line_through([here, here.moved(dog.body.heading, nose_line)])}/>
}

pub view Scrubber(edit tick: Size, last: Size) {
  var is_playing = false

  task play {
    run while @is_playing

    if @tick == last { @tick = 0 }
    var shown_until = await Window.next_frame()
    tick_length = 1000.0 / F64(ticks_per_second)
    while @tick < last {
      now = await Window.next_frame()
      due = ((now - shown_until) / tick_length).floor()
      shown_until += due * tick_length
      @tick = min(@tick + due.to_int_clamped(0, 4), last)
    }

    @is_playing = false
  }

  <button class="small replay" on.click={@is_playing = not @is_playing}>
    if @is_playing { <Icon name={icons.pause}/> "Stop" } else { <Icon name={icons.play}/> "Replay" }
  </button>
  <input
    type="range"
    aria-label="Moment"
    aria-valuetext={words.seconds(@tick)}
    min="0"
    max={last}
    value={edit @tick}
    on.pointerdown={@is_playing = false}
  />
}
