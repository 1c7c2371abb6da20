// The round that's being played, and the clock that drives it.
import ./awards
import ./controls
import ./keeping
import ./rules/habits { Deal }
import ./rules/geometry { pixel }
import ./rules/park { Park }
import ./rules/quiz { Quiz }
import ./rules/run { Run }
import ./rules/runners { Breed, Field, Habit, ticks_per_second }
import ./sound

// Time slows down while a chaser is this close, to give the player a chance to swerve.
const danger = 105 * pixel
const slow_motion = 0.55

pub type Phase = ready | running | paused | lost | studying | escaped

// This goes up at each deal, even one that repeats the last.
pub var round_number = 0

pub var phase = Phase.ready
pub var run = Run(awards.cabinet.next_park(), random_deal())
pub var quiz = Quiz()
pub var is_from_link = false
pub var countdown = 0
pub live can_keep_running = @phase is :paused | :studying and @run.chase.outcome is none

// How far the picture has got from the tick before to the latest one, from 0 to 1.
pub var blend = 0.0

fn random_deal() -> Deal { Random.below(habits.deal_count) }

pub fn deal(place: Park) {
  @round_number += 1
  @run = Run(place, random_deal())
  @quiz = Quiz()
  @phase = :ready
  @is_from_link = false
}

// This starts the chase, or resumes it.
pub fn start() {
  sound.wake()
  controls.let_go()
  @phase = :running
}

pub fn pause() {
  if @phase == :running { @phase = :paused }
}

pub fn toggle_pause() {
  if @can_keep_running { start() } else { pause() }
}

pub fn study() { @phase = :studying }

// The dogs keep their habits, so what the player has learned about them is still of use.
pub fn try_again() {
  @run = @quiz.another_try(@run)
  start()
}

// Shows an escape that came in a link, or that the tab had kept.
pub fn show(take escape: Run, take answers: Quiz, is_from_link: Bool) {
  @run = escape
  @quiz = answers
  @is_from_link = is_from_link
  @phase = :escaped
}

pub fn guess(breed: Breed, habit: Habit) {
  @quiz.choose(breed, habit)
  keeping.save()
}

pub fn call(breed: Breed) { @quiz.call(breed, edit @run) }

pub fn check_guesses() {
  @quiz.check()
  keeping.save()
  award_rosettes()
}

fn award_rosettes() {
  // A link can be opened again and again, and may be someone else's escape.
  if not @is_from_link { awards.award(@run, @quiz) }
}

task play {
  run while @phase == :running

  for count in reverse 1..=3 {
    @countdown = count
    await sleep(500ms)
  }

  @countdown = 0
  var last_frame = await Window.next_frame(), rate = 1.0
  while @run.chase.outcome is none {
    now = await Window.next_frame()

    // A long gap between frames counts as a short one, so that a stall can't lose the round.
    seconds = min(now - last_frame, 100.0) / 1000.0
    last_frame = now
    rate += (wanted_rate(@run.chase.field) - rate) * seconds * 8.0
    advance(seconds * rate)
  }

  award_rosettes()
  @phase = if @run.chase.outcome == :escaped { :escaped } else { :lost }
  keeping.save()
  sound.finish(@phase == :escaped)
}

fn wanted_rate(field: Field) -> F64 {
  is_close = field.dogs.any(dog => {
    dog.target == :fox and dog.body.position.is_within(danger, field.fox.position)
  })

  if is_close { slow_motion } else { 1.0 }
}

fn advance(seconds: F64) {
  @blend += seconds * F64(ticks_per_second)
  while @blend >= 1.0 and @run.chase.outcome is none {
    @blend -= 1.0
    tick()
  }

  if @run.chase.outcome is not none { @blend = 1.0 }
}

fn tick() {
  (gates, switches) = (@run.chase.gates_passed, @run.switches.size)
  @run.step(controls.steering(@run.chase.field.fox.position))
  if @run.chase.gates_passed > gates { sound.chime(gates) }
  for switch in @run.switches[switches..] { sound.bark(switch.breed) }
}

// A key that's let go in another window is never reported, and the player isn't looking anyway.
task pause_when_away {
  loop {
    await Window.wait_for(["blur", "visibilitychange"])
    pause()
  }
}
