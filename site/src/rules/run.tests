import ./links
import ./players { finished }

test "a curve has a point for each tick" {
  var run = Run(:green, 0)
  for _ in 0..3 { run.step(none) }
  expect run.curve(:fox, 1, 3).map(point => Int(point.x)) == [40_420, 40_840, 41_260]
  expect run.curve(:dog(:corgi), 0, 0) == [geometry.at_pixel(70, 570)]
}

test "the switches alone tell whom each dog was chasing at every tick" {
  run = finished(:moon, each(0..6))
  var targets = List.filled(4, Runner.fox)
  for tick, frame in run.frames {
    for switch in run.switches.filter(switch => switch.tick == tick) {
      expect targets[Int(switch.breed)] != switch.target
      expect not switch.is_brush or targets[Int(switch.breed)] == :fox
      targets[Int(switch.breed)] = switch.target
    }

    expect frame.field.dogs.map(dog => dog.target) == targets
  }
}

test "only the switches that the fox causes by crossing its own chaser are brushes" {
  run = links.sample()

  // At 386 the fox wins a dog back, and at 499 one of its chasers is drawn off by another dog.
  expect [386, 499].all(tick => run.switches.any(switch => switch.tick == tick))
  expect run.switches.filter(switch => switch.is_brush).map(switch => Int(switch.tick))
    == [134, 295]
  expect run.brushes() == 2
}

test "the longest spiral is the longest stretch in which nobody chased the fox" {
  run = finished(:green, each(0..24))
  marks = run.frames.map(frame => {
    if frame.field.dogs.all(dog => dog.target is :dog(_)) { "o" } else { " " }
  })

  longest = marks.join("").split(' ').list().map(stretch => stretch.size).max()
  expect longest == run.longest_spiral
  expect run.has_spiraled() == (run.longest_spiral >= 120)
}

test "nothing is recorded once the chase is over" {
  var run = finished(:green, 0)
  frames = run.frames.size
  run.step(90)
  expect run.frames.size == frames
}
