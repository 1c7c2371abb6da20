// The fox follows the keys while any are held, and otherwise runs toward the pointer.
import ./picture
import ./rules/geometry { Heading, Point, at_pixel }

// On such a screen, style.css turns the park a quarter turn clockwise.
const upright_screen = "(max-width: 640px) and (orientation: portrait)"

type Arrow = up | down | left | right

// These are physical keys, so that W, A, S and D are in the same place on every layout.
table arrow_of(code: Str) -> Arrow? {
  "ArrowUp" or "KeyW"    => :up
  "ArrowDown" or "KeyS"  => :down
  "ArrowLeft" or "KeyA"  => :left
  "ArrowRight" or "KeyD" => :right
  else                   => none
}

var held_keys = Map<Text, Arrow>()
var pointer: Point? = none

pub fn steering(fox: Point) -> Heading? {
  if @held_keys.is_empty() { return @pointer.map(point => fox.heading_to(point)) }
  (x, y) = (held(:right) - held(:left), held(:down) - held(:up))
  if x == 0 and y == 0 { return none }
  at_pixel(0, 0).heading_to(if is_turned() { at_pixel(y, -x) } else { at_pixel(x, y) })
}

fn is_turned() -> Bool { Window.matches_media(upright_screen) }

fn held(arrow: Arrow) -> Int {
  if @held_keys.any((_, other) => other == arrow) { 1 } else { 0 }
}

pub fn press(event: KeyEvent) {
  if event.ctrl or event.meta or event.alt { return }
  arrow = arrow_of(event.code) else return
  event.prevent_default()
  @held_keys[event.code] = arrow
  @pointer = none
}

pub fn release(event: KeyEvent) { _ = @held_keys.swap_remove(event.code) }

pub fn point(event: PointerEvent) {
  (across, down) = (event.x / event.width, event.y / event.height)
  (x, y) = if is_turned() { (down, 1.0 - across) } else { (across, down) }
  @pointer =
    at_pixel(picture.left + share_of(picture.width, x), picture.top + share_of(picture.height, y))
}

fn share_of(length: Size, fraction: F64) -> Int {
  (F64(length) * fraction).to_int_clamped(0, length)
}

pub fn let_go() {
  @held_keys = Map()
  @pointer = none
}
