// The parts of a park that don't move. Each park has its season's colors, in scenery.css.
import random
import ../picture
import ../rules/geometry { Point, at_pixel }
import ../rules/park { Gate, Park, height, margin, width }

pub view Scenery(place: Park) {
  live course = place.course()

  <svg class="scenery park-{place.name}" viewBox={picture.view_box} aria-hidden="true">
    <rect
      class="verge"
      x={picture.left}
      y={picture.top}
      width={picture.width}
      height={picture.height}
    />
    <Grass seed={Int(place)}/>
    for i, gate in @course.gates key i { <Gravel gate={gate}/> }
    <Fence/>
    if @course.gates.last() is some(way_out) {
      <Gravel gate={way_out} length={150}/>
      for i, tree in trees(Int(place), way_out.center) key i {
        <g class="tree" class.odd={i % 3 == 0} transform="{picture.at(tree)} scale(1.5)"><Bush/></g>
      }
    }
    for i, bush in @course.bushes key i {
      <g class="hedge" transform={picture.at(bush)}><Bush/></g>
    }
  </svg>
}

view Grass(seed: Int) {
  <rect class="lawn" x={margin} y={margin} width={width - 2 * margin} height={height - 2 * margin}/>
  for x in margin..width - margin by 168 {
    <rect class="stripe" x={x} y={margin} width="80" height={height - 2 * margin}/>
  }
  <path class="tufts" d={scattered(seed, 46, "l -3 -5 m 3 5 v -7 m 0 7 l 3 -5")}/>
  <path class="flowers" d={scattered(seed + 50, 34, "h .1 m 7 3 h .1 m -9 4 h .1")}/>
}

view Fence() {
  outline = "M {margin} {margin} H {width - margin} V {height - margin} H {margin} Z"

  <path class="rails" d={outline}/>
  <path class="rails posts" d={outline}/>
}

view Gravel(gate: Gate, length: Int = 88) {
  <g transform="{picture.at(gate.center)} rotate({gate.heading})">
    <rect class="gravel" x="-44" y="-34" width={length} height="68" rx="26"/>
    <path class="pebbles" d="M -30 -14 h 2 M -24 18 h 1 M 26 -20 h 2 M 32 10 h 1 M 18 24 h 2"/>
  </g>
}

view Bush() {
  <circle class="shade" cx="3" cy="5" r="20"/>
  <path
    class="leaves"
    d="M 17 0 a 8 8 0 0 1 -5 12 a 8 8 0 0 1 -12 5 a 8 8 0 0 1 -12 -5 a 8 8 0 0 1 -5 -12 a 8 8 0 0 1 5 -12 a 8 8 0 0 1 12 -5 a 8 8 0 0 1 12 5 a 8 8 0 0 1 5 12"
  />
  <circle class="sunlit" cx="-4" cy="-5" r="10"/>
  <path class="flowers" d="M -8 4 h .1 M 5 -9 h .1 M 8 7 h .1"/>
}

// A path that repeats a small shape all over the lawn.
fn scattered(seed: Int, count: Int, shape: Str) -> Text {
  var rng = random.new(seed), path = ""
  for _ in 0..count {
    path.add("M {rng.between(40, width - 40)} {rng.between(40, height - 40)} {shape} ")
  }

  path
}

// Trees stand outside the fence, and leave a gap at the way out.
fn trees(seed: Int, way_out: Point) -> List<Point> {
  var rng = random.new(seed), spots = List<Point>()
  for x in 0..=width by 48 {
    for y in [-12, height + 12] {
      spots.push(at_pixel(x + rng.between(-9, 9), y + rng.between(-8, 8)))
    }
  }

  for y in 30..height by 48 {
    for x in [-12, width + 12] {
      spots.push(at_pixel(x + rng.between(-8, 8), y + rng.between(-9, 9)))
    }
  }

  spots.filter(spot => not spot.is_within(85 * geometry.pixel, way_out))
}
