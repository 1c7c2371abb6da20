import ./geometry { Heading, at_pixel }
import ./runners { Body, Dog, Field, Habit }

pub fn body_at(x: Int, y: Int, heading: Heading) -> Body {
  Body { position: at_pixel(x, y), heading, travel: heading }
}

// The greyhound is at (300, 300), facing east, and the other dogs are far off unless they're
// placed.
pub fn field_with(
  fox: Body,
  habit: Habit = :straight,
  poodle: Body = body_at(900, 600, 0),
) -> Field {
  Field(fox, [
    Dog(:greyhound, habit, body_at(300, 300, 0)),
    Dog(:dalmatian, :straight, body_at(930, 30, 0)),
    Dog(:poodle, :straight, poodle),
    Dog(:corgi, :straight, body_at(30, 610, 0)),
  ])
}
