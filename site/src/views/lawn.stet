// Everything in the park that changes during a chase. It's drawn over the scenery.
import ./animals
import ../picture
import ../rules/run { Run }
import ../rules/park { Gate }
import ../rules/runners { Body, Dog, Runner }

pub view Lawn(run: Run, blend: F64) {
  <svg class="lawn" viewBox={picture.view_box} role="img" aria-label="The park">
    for i, gate in run.chase.course.gates key i {
      <GateSign
        gate={gate}
        label={if i == run.chase.course.gates.size - 1 { "Out" } else { "{i + 1}" }}
        is_passed={i < run.chase.gates_passed}
        is_next={i == run.chase.gates_passed}
      />
    }
    for dog in run.chase.field.dogs key dog.breed {
      <Chaser dog={dog} body={shown(run, :dog(dog.breed), blend)}/>
    }
    <g class="fox" transform={picture.placement(shown(run, :fox, blend))}>
      <circle class="halo" r="27"/>
      <animals.Fox/>
    </g>
  </svg>
}

fn shown(run: Run, runner: Runner, blend: F64) -> Body {
  before = run.frames[max(run.chase.ticks - 1, 0)].field
  picture.between(before.body(runner), run.chase.field.body(runner), blend)
}

view GateSign(gate: Gate, label: Str, is_passed: Bool, is_next: Bool) {
  <g class="gate" class.passed={is_passed} class.next={is_next} transform={picture.at(gate.center)}>
    if is_next { <circle class="beacon" r="42"/> }
    <g transform="rotate({gate.heading})">
      <path class="ribbon" d="M 0 -38 V 38"/>
      for y in [-46, 34] {
        <rect class="post" x="-6" y={y} width="12" height="12" rx="3"/>
      }
    </g>
    <circle class="plate" r="16"/>
    <text>{label}</text>
  </g>
}

view Chaser(dog: Dog, body: Body) {
  <g
    class="dog {dog.breed.name}"
    class.after-fox={dog.target == :fox}
    transform={picture.placement(body)}
  >
    <path class="fan" d={picture.fan()}/>
    <animals.Dog breed={dog.breed}/>
  </g>
}
