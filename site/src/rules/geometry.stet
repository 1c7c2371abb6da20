// Points and headings. They're whole numbers, so that the limits on a dog can be proved exactly and
// a chase plays out the same way every time. x grows to the right, and y grows downward.

// There are this many units of length in one pixel of the picture.
pub const pixel = 100

// This is far outside any park, and small enough that no product of two lengths overflows.
const far = 10_000_000

pub type Coordinate = Int where -far <= it <= far
pub type Length = Int where 0 <= it <= 1000 * pixel

// Degrees clockwise from east.
pub type Heading = Int where 0 <= it < 360
pub type Angle = Int where 0 <= it <= 180

pub data Point { x: Coordinate, y: Coordinate }

pub fn at_pixel(x: Int, y: Int) -> Point { Point { x: x * pixel, y: y * pixel } }

pub fn Point.squared_distance(self, other: Point) -> Int {
  (other.x - @x) * (other.x - @x) + (other.y - @y) * (other.y - @y)
}

pub fn Point.distance(self, other: Point) -> Int { @squared_distance(other).isqrt() }

pub fn Point.is_within(self, reach: Length, other: Point) -> Bool {
  @squared_distance(other) <= reach * reach
}

pub fn Point.heading_to(self, other: Point) -> Heading {
  degrees = F64(other.y - @y).atan2(F64(other.x - @x)).to_degrees()
  degrees.round().to_int_clamped(-180, 180).floor_mod(360)
}

const unit = 10_000

// A heading's cosine and sine, times `unit`. Both are rounded toward zero, so it's never too long.
type Direction { x: Coordinate, y: Coordinate } where x * x + y * y <= unit * unit

const directions: List<Direction> = List.filled_by(360, degrees => direction_of(degrees))

fn direction_of(degrees: Int) -> Direction {
  radians = F64(degrees).to_radians()
  Direction {
    x: (radians.cos() * F64(unit)).trunc().to_int_clamped(-unit, unit),
    y: (radians.sin() * F64(unit)).trunc().to_int_clamped(-unit, unit),
  }
}

pub fn Point.moved(self, heading: Heading, length: Length) -> Point {
  claim @is_within(length, result)
  claim (result.x - @x).abs() <= length and (result.y - @y).abs() <= length

  direction = directions[heading]
  Point { x: @x + scaled(direction.x, length), y: @y + scaled(direction.y, length) }
}

fn scaled(part: Coordinate, length: Length) -> Int {
  claim result * result * unit * unit <= (part * part) * (length * length)

  part * length / unit
}

// Where a point lies for someone who's facing a certain way. Behind and left are negative.
pub data Offset { ahead: Int, right: Int }

pub fn Point.offset_to(self, other: Point, facing: Heading) -> Offset {
  direction = directions[facing]
  (x, y) = (other.x - @x, other.y - @y)
  Offset {
    ahead: (x * direction.x + y * direction.y) / unit,
    right: (y * direction.x - x * direction.y) / unit,
  }
}

pub fn angle_between(a: Heading, b: Heading) -> Angle {
  claim (a + result) % 360 == b or (b + result) % 360 == a

  gap = (a - b).abs()
  min(gap, 360 - gap)
}

// Turns the shorter way round, and no further than the limit.
pub fn turn_toward(heading: Heading, wanted: Heading, limit: Angle) -> Heading {
  claim angle_between(heading, result) <= limit
  claim angle_between(result, wanted) == max(0, angle_between(heading, wanted) - limit)

  clockwise = (wanted - heading + 180).floor_mod(360) - 180
  (heading + clockwise.clamp(-limit, limit)).floor_mod(360)
}
