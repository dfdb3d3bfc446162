// The keyboard's way to touch the pan. The arrow keys move a crosshair, and Space presses there as
// a finger would.
import shading { Vec2, vec2 }
import ./apparatus { water_radius }
import ./pointer { Pointer }

table Arrow | key_name: Str | heading: Vec2 {
  left      | "ArrowLeft"   | vec2(-1, 0)
  right     | "ArrowRight"  | vec2(1, 0)
  up        | "ArrowUp"     | vec2(0, -1)
  down      | "ArrowDown"   | vec2(0, 1)
}

const space = " "

// Browsers give this id to no real pointer.
const finger = -1

// An arrow moves it a cell at once, and then this far in each tick that it's held for.
const glide_per_tick: F32 = 0.5

// `point` is in the picture, as the pointer's is.
pub type Crosshair { pub readonly point: Vec2 = vec2(0, -40), held: List<Arrow> = [] }

pub fn Crosshair.new() -> Crosshair { Crosshair {} }

// Returns false if the key isn't one of its own.
pub fn Crosshair.key_down(edit self, key: Str, edit hand: Pointer) -> Bool {
  if key == space {
    hand.press(finger, :in_cells(@point))
    return true
  }

  arrow = Arrow.all.first_where(arrow => arrow.key_name == key) else return false
  if not @held.has(arrow) {
    @held.push(arrow)
    @shift(arrow.heading, edit hand)
  }

  true
}

pub fn Crosshair.key_up(edit self, key: Str, edit hand: Pointer) {
  if key == space { hand.release(finger) }
  @held.retain(arrow => arrow.key_name != key)
}

// A key that's let go after the focus has left is never reported.
pub fn Crosshair.let_go(edit self, edit hand: Pointer) {
  hand.release(finger)
  @held.clear()
}

pub fn Crosshair.tick(edit self, edit hand: Pointer) {
  for arrow in copy @held { @shift(arrow.heading * glide_per_tick, edit hand) }
}

// It stays over the water, so that it can't get lost.
fn Crosshair.shift(edit self, step: Vec2, edit hand: Pointer) {
  wanted = @point + step
  @point = wanted * min(1, (water_radius - 0.5) / max(wanted.length(), 1))
  hand.move(finger, :in_cells(@point))
}
