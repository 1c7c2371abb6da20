// Turns the rules' whole numbers into the pixels, transforms and paths that SVG takes.
import ./rules/geometry { Point, pixel }
import ./rules/park
import ./rules/runners { Body }

pub const view_box = "0 0 {park.width} {park.height}"

pub fn pixels(length: Int) -> F64 { F64(length) / F64(pixel) }

pub fn coordinates(point: Point) -> Text { "{pixels(point.x)} {pixels(point.y)}" }

pub fn at(point: Point) -> Text { "translate({coordinates(point)})" }

// Each animal is drawn at the origin, facing east. This transform puts it in its place.
pub fn placement(body: Body) -> Text { "{at(body.position)} rotate({body.heading})" }

pub fn line_through(points: [Point]) -> Text { "M {points.map(coordinates).join(" L ")}" }

expect placement(Body { position: Point { x: 150, y: 225 }, heading: 9 })
  == "translate(1.5 2.25) rotate(9)"
