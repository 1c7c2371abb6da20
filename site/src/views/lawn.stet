// Everything in the park that changes during a chase. It's drawn over the scenery.
import ./animals
import ./marks { Aim, Stars }
import ../picture
import ../rules/geometry { Point, pixel }
import ../rules/quiz { Quiz }
import ../rules/run { Run, Switch }
import ../rules/park { Gate }
import ../rules/runners { Body, Breed, Dog, Runner }
import ../words

const trail_ticks = 110
const callout_ticks = 36

// An aim that moves further than this in a tick has jumped, and was never anywhere in between.
const longest_glide = 40 * pixel

pub view Lawn(run: Run, quiz: Quiz, blend: F64) {
  <svg class="lawn" viewBox={picture.view_box} role="img" aria-label="The park">
    for i, gate in run.chase.course.gates key i {
      <GateSign
        gate={gate}
        label={words.gate_name(run.chase.course, i)}
        is_passed={i < run.chase.gates_passed}
        is_next={i == run.chase.gates_passed}
      />
    }
    <g class="fox-trail"><Trail run={run} runner={:fox}/></g>
    for dog in run.chase.field.dogs key dog.breed {
      <GroundMarks run={run} dog={dog} blend={blend}/>
    }
    for dog in run.chase.field.dogs key dog.breed {
      body = shown(run, :dog(dog.breed), blend)
      if quiz.shows_outfoxed(dog) {
        <g class="{dog.breed.name}"><Stars around={body.position}/></g>
      }
      <Chaser dog={dog} body={body}/>
    }
    <Player body={shown(run, :fox, blend)} exit={run.chase.exit()}/>
    for breed in Breed.all {
      if shown_aim(run, quiz, breed, blend) is some(aim) {
        <g class="{breed.name}"><Aim point={aim}/></g>
      }
    }
    for switch in run.switches key (switch.tick, switch.breed) {
      if run.chase.ticks < switch.tick + callout_ticks { <Callout switch={switch}/> }
    }
  </svg>
}

fn shown(run: Run, runner: Runner, blend: F64) -> Body {
  before = run.frames[max(run.chase.ticks - 1, 0)].field
  picture.between(before.body(runner), run.chase.field.body(runner), blend)
}

fn shown_aim(run: Run, quiz: Quiz, breed: Breed, blend: F64) -> Point? {
  before = run.frames[max(run.chase.ticks - 1, 0)]
  now = run.frames[run.chase.ticks]
  from = try quiz.aim(before.field.dog(breed), before)
  to = try quiz.aim(now.field.dog(breed), now)
  if from.is_within(longest_glide, to) { picture.partway(from, to, blend) } else { to }
}

view GateSign(gate: Gate, label: Str, is_passed: Bool, is_next: Bool) {
  <g class="gate" class.passed={is_passed} class.next={is_next} transform={picture.at(gate.center)}>
    if is_next { <circle class="beacon" r="42"/> }
    <g transform="rotate({gate.heading})">
      <path class="ribbon" d="M 0 -38 V 38"/>
      for y in [-46, 34] {
        <rect class="post" x="-6" y={y} width="12" height="12" rx="3"/>
      }
    </g>
    <circle class="plate" r="16"/>
    <text>{label}</text>
  </g>
}

// These are all drawn before any dog is, so that one dog's fan doesn't cover another dog.
view GroundMarks(run: Run, dog: Dog, blend: F64) {
  live body = shown(run, :dog(dog.breed), blend)

  <g class="{dog.breed.name}" class.after-fox={dog.target == :fox}>
    <Trail run={run} runner={:dog(dog.breed)}/>
    if dog.target != :fox {
      <path
        class="tether"
        d={picture.line_through([@body.position, shown(run, dog.target, blend).position])}
      />
    }
    <g transform={picture.placement(@body)}>
      <path class="fan" class.double-take={dog.double_take > 0} d={picture.fan()}/>
    </g>
  </g>
}

view Chaser(dog: Dog, body: Body) {
  <g
    class="dog {dog.breed.name}"
    class.after-fox={dog.target == :fox}
    transform={picture.placement(body)}
  >
    <animals.Dog breed={dog.breed}/>
  </g>
}

// An arrow on the ring round the fox points to the next gate.
view Player(body: Body, exit: Gate) {
  <g
    class="compass"
    transform={picture.placement(Body { ..body, heading: body.position.heading_to(exit.center) })}
  >
    <circle r="27"/>
    <path d="M 31 -8 L 43 0 L 31 8 Z"/>
  </g>
  <g class="fox" transform={picture.placement(body)}><animals.Fox/></g>
}

view Trail(run: Run, runner: Runner) {
  live points = run.curve(runner, max(run.chase.ticks - trail_ticks, 0), run.chase.ticks)

  <path class="trail" d={picture.line_through(@points)}/>
}

view Callout(switch: Switch) {
  <g
    class="callout {switch.breed.name}"
    transform={picture.at(park.inside_fence(switch.position, clearance: 45))}
  >
    <text y="-26">
      if switch.is_brush { "Brush!" } else if switch.target == :fox { "You!" } else { "Woof!" }
    </text>
  </g>
}
