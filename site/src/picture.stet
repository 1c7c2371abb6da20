// Turns the rules' whole numbers into the pixels, transforms and paths that SVG takes.
import ./rules/attention
import ./rules/geometry { Point, pixel }
import ./rules/park
import ./rules/runners { Body }

// A picture takes in a little more than the park, in the same proportions, since the tail and the
// arrow of a fox at the fence reach past the park's edge.
pub const left = -36
pub const top = -24
pub const width = park.width - 2 * left
pub const height = park.height - 2 * top
pub const view_box = "{left} {top} {width} {height}"

expect width * park.height == height * park.width

pub fn pixels(length: Int) -> F64 { F64(length) / F64(pixel) }

pub fn coordinates(point: Point) -> Text { "{pixels(point.x)} {pixels(point.y)}" }

pub fn at(point: Point) -> Text { "translate({coordinates(point)})" }

// Each animal is drawn at the origin, facing east. This transform puts it in its place.
pub fn placement(body: Body) -> Text { "{at(body.position)} rotate({body.heading})" }

pub fn line_through(points: [Point]) -> Text { "M {points.map(coordinates).join(" L ")}" }

expect placement(Body { position: Point { x: 150, y: 225 }, heading: 9 })
  == "translate(1.5 2.25) rotate(9)"

// The quarter circle in which a dog notices a runner.
pub fn fan() -> Text {
  radius = pixels(attention.reach)
  side = (radius / 2.0.sqrt()).to_fixed(1)
  "M 0 0 L {side} -{side} A {radius} {radius} 0 0 1 {side} {side} Z"
}

// A screen draws more often than the rules tick, so a runner is shown partway through its stride.
pub fn between(from: Body, to: Body, blend: F64) -> Body {
  turn = (to.heading - from.heading + 180).floor_mod(360) - 180
  Body {
    position: partway(from.position, to.position, blend),
    heading: (from.heading + part(turn, blend)).floor_mod(360),
  }
}

pub fn partway(from: Point, to: Point, blend: F64) -> Point {
  Point { x: from.x + part(to.x - from.x, blend), y: from.y + part(to.y - from.y, blend) }
}

fn part(whole: Int, fraction: F64) -> Int { (F64(whole) * fraction).round().to_int_clamped() }

test "a runner that's turning past east is shown turning the short way" {
  from = Body { position: Point { x: 0, y: 100 }, heading: 358 }
  to = Body { position: Point { x: 400, y: 0 }, heading: 6 }
  expect between(from, to, 0.75) == Body { position: Point { x: 300, y: 25 }, heading: 4 }
}
