// The parks, with their gates and hedges.
import json { Json }
import ./geometry { Heading, Point, at_pixel, pixel }

// Every park is this many pixels in size, and its fence is a margin in from the edge.
pub const width = 960
pub const height = 640
pub const margin = 20

pub const gate_half_width = 38 * pixel
pub const bush_radius = 20 * pixel

const bush_spacing = 26 * pixel

pub fn is_inside_fence(point: Point) -> Bool {
  margin * pixel <= point.x <= (width - margin) * pixel
    and margin * pixel <= point.y <= (height - margin) * pixel
}

// The nearest point that's at least this many pixels inside the fence.
pub fn inside_fence(point: Point, clearance: u8 = 0) -> Point {
  edge = margin + Int(clearance)
  Point {
    x: point.x.clamp(edge * pixel, (width - edge) * pixel),
    y: point.y.clamp(edge * pixel, (height - edge) * pixel),
  }
}

// A gap in a hedge. The path through it runs along `heading`, and can be taken in either direction.
pub data Gate { center: Point, heading: Heading, bushes_each_side: u8 = 2 }

pub fn Gate.is_passed(self, from: Point, to: Point) -> Bool {
  // It takes a stride from one side to the other, which ends between the posts.
  spec start = @center.offset_to(from, @heading)
  spec end = @center.offset_to(to, @heading)
  spec changes_side = start.ahead < 0 <= end.ahead or end.ahead < 0 <= start.ahead
  claim result == (changes_side and -38 * pixel <= end.right <= 38 * pixel)

  before = @center.offset_to(from, @heading)
  after = @center.offset_to(to, @heading)
  (before.ahead < 0) != (after.ahead < 0) and after.right.abs() <= gate_half_width
}

pub fn Gate.bushes(self) -> List<Point> {
  var bushes = List<Point>()
  for i in 0..Int(@bushes_each_side) {
    distance = gate_half_width + bush_radius + i * bush_spacing
    for side in [90, 270] {
      bushes.push(@center.moved((@heading + side) % 360, distance))
    }
  }

  bushes
}

// The percentage of their top speed at which the dogs run.
pub type Pace = Int where 0 <= it <= 100

pub table Park | title: Str        | pace: Pace {
  green        | "Puppy Green"     | 68
  blossom      | "Blossom Walk"    | 76
  common       | "Conker Common"   | 84
  frost        | "Frost Gardens"   | 92
  moon         | "Moonlight Heath" | 100
}

// Each park has faster dogs than the one before.
claim every i in 1..Park.all.size { Park.all[i - 1].pace < Park.all[i].pace }

pub Park is Json

pub fn Park.next(self) -> Park? { Park.all.get(Int(self) + 1) }

// The gates have to be taken in order, and the last one is the way out.
pub data Course { gates: List<Gate>, bushes: List<Point> } where gates.size > 0

pub fn Park.course(self) -> Course {
  gates = gates_of(self)
  Course { gates, bushes: gates.flat_map(gate => gate.bushes()) }
}

pub fn Course.is_in_hedge(self, point: Point) -> Bool {
  claim result == any bush in @bushes { bush.is_within(20 * pixel, point) }

  @bushes.any(bush => bush.is_within(bush_radius, point))
}

fn gate_at(x: Int, y: Int, heading: Heading, bushes: u8 = 2) -> Gate {
  Gate { center: at_pixel(x, y), heading, bushes_each_side: bushes }
}

fn gates_of(park: Park) -> List<Gate> {
  match park {
    :green => [
      gate_at(620, 170, 0),
      gate_at(680, 470, 180),
      gate_at(330, 150, 215),
      gate_at(330, 500, 0),
      gate_at(925, 320, 0),
    ]
    :blossom => [
      gate_at(560, 490, 20),
      gate_at(800, 260, 270),
      gate_at(340, 140, 180),
      gate_at(300, 490, 60),
      gate_at(600, 210, 300),
      gate_at(35, 320, 180),
    ]
    :common => [
      gate_at(560, 140, 340),
      gate_at(790, 420, 90),
      gate_at(290, 490, 200),
      gate_at(290, 150, 320),
      gate_at(540, 430, 30),
      gate_at(810, 160, 300),
      gate_at(480, 605, 90),
    ]
    :frost => [
      gate_at(640, 320, 0, bushes: 4),
      gate_at(810, 150, 270),
      gate_at(420, 140, 180),
      gate_at(420, 500, 0),
      gate_at(810, 490, 270),
      gate_at(220, 150, 225),
      gate_at(220, 490, 45),
      gate_at(925, 320, 0),
    ]
    :moon => [
      gate_at(790, 150, 330),
      gate_at(530, 500, 160),
      gate_at(250, 150, 240),
      gate_at(790, 490, 30),
      gate_at(520, 150, 200),
      gate_at(250, 490, 120),
      gate_at(660, 320, 0),
      gate_at(35, 320, 180),
    ]
  }
}
