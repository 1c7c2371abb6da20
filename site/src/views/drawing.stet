// The pursuit curves of a chase. Its colors are attributes and not CSS, so that its shapes can
// be saved in a file just as they are.
import ./inks { fox_ink, ink, paper }
import ../picture
import ../rules/chase
import ../rules/park { Gate }
import ../rules/run { Run }
import ../rules/runners { Breed }
import ../words

pub const font = "Georgia, serif"
pub const fox_curve_width = 3.5
pub const fox_dots = "0.1 7"
pub const dog_curve_width = 2.6
const ticks_between_sight_lines = 5

// While one dog is traced, the others are dimmed.
pub fn is_dimmed(breed: Breed, spotlight: Breed?) -> Bool {
  spotlight is some(traced) and traced != breed
}

pub view Drawing(run: Run, spotlight: Breed?) {
  <svg id="drawing" viewBox={picture.view_box} role="img" aria-label="The pursuit curves">
    <rect
      x={picture.left}
      y={picture.top}
      width={picture.width}
      height={picture.height}
      fill={paper}
    />
    <g fill="#e6edd4">
      for i, bush in run.chase.course.bushes key i {
        <circle r="19" transform={picture.at(bush)}/>
      }
    </g>
    for i, gate in run.chase.course.gates key i {
      <GateMark gate={gate} label={words.gate_name(run.chase.course, i)}/>
    }
    <g fill="none" stroke-linecap="round" stroke-linejoin="round">
      for breed in Breed.all {
        <Pursuit run={run} breed={breed} spotlight={spotlight}/>
      }
      <path
        class="fox-curve"
        d={picture.line_through(run.curve(:fox, 0, run.chase.ticks))}
        stroke={fox_ink}
        stroke-width={fox_curve_width}
        stroke-dasharray={fox_dots}
      />
    </g>
    <circle r="6" fill={fox_ink} transform={picture.at(run.frames[0].field.fox.position)}/>
  </svg>
}

view GateMark(gate: Gate, label: Str) {
  <g transform={picture.at(gate.center)} fill="#8d9a6c">
    <text font-family={font} font-size="20" text-anchor="middle" dominant-baseline="central">
      {label}
    </text>
  </g>
}

view Pursuit(run: Run, breed: Breed, spotlight: Breed?) {
  live curve = run.curve(:dog(breed), 0, run.chase.ticks)
  live sight = sight_lines(run, breed)
  live dimmed = is_dimmed(breed, spotlight)

  <g class="pursuit {breed.name}" stroke={ink(breed)} opacity={if @dimmed { 0.22 } else { 1.0 }}>
    if not @dimmed {
      <path
        class="sight"
        d={@sight}
        stroke-width="0.6"
        opacity={if spotlight == breed { 0.5 } else { 0.17 }}
      />
    }
    <path
      class="curve"
      d={picture.line_through(@curve)}
      pathLength="1"
      stroke-width={dog_curve_width}
    />
    <circle r="5" fill={ink(breed)} transform={picture.at(@curve[0])}/>
    for switch in run.switches.filter(switch => switch.breed == breed) key switch.tick {
      <circle
        class="switch"
        r="5"
        fill={paper}
        stroke-width="2"
        transform={picture.at(switch.position)}
      />
    }
  </g>
}

// Lines from a dog to its target. If it runs straight at its target, they're tangent to its curve.
fn sight_lines(run: Run, breed: Breed) -> Text {
  var lines = List<Text>()
  for tick in chase.release_tick(breed)..run.frames.size by ticks_between_sight_lines {
    field = run.frames[tick].field
    dog = field.dog(breed)
    lines.push(picture.line_through([dog.body.position, field.body(dog.target).position]))
  }

  lines.join(" ")
}
