// What the pointer does to the pan from one tick to the next.
import shading { Vec2 }
import ./apparatus { water_radius }
import ./stroke { Stroke }
import ./turntable { Turntable, point_in_picture }

// Where the pointer is in the picture. The keys' crosshair is measured in cells from its middle. A
// mouse or a finger is measured in pixels from the corner of a picture of some `size`.
pub type Position = in_cells(Vec2) | in_pixels(offset: Vec2, size: Vec2)

fn Position.point(self) -> Vec2 {
  match self {
    :in_cells(point) => point
    :in_pixels(offset, size) => point_in_picture(offset, size)
  }
}

fn is_picture_resized(from: Position, to: Position) -> Bool {
  from is :in_pixels(_, old_size) and to is :in_pixels(_, new_size) and old_size != new_size
}

// How the pointer came to a point. In a jump it was already down, and it's the pan or its picture
// that changed, so it crossed no water on the way.
type Arrival = landing | slide | jump

// The point is in the picture, so the pan may turn under it.
data Motion { point: Vec2, arrival: Arrival }

// `motions` wait for the next tick, which a quick tap or flick may not last for. `place` is where
// in the pan the last stroke ended.
pub type Pointer {
  position: Position = :in_cells(Vec2.zero()),
  held_by: Int? = none,
  motions: List<Motion> = [],
  place: Vec2 = Vec2.zero(),
}

pub fn Pointer.new() -> Pointer { Pointer {} }

// Only the first finger to come down is followed, or strokes would jump between two of them.
pub fn Pointer.press(edit self, finger: Int, position: Position) {
  if @held_by is not none { return }
  (@held_by, @position) = (finger, position)
  @arrive(:landing)
}

// The moves between two ticks make one stroke, since its length is taken for the pointer's speed.
pub fn Pointer.move(edit self, finger: Int, position: Position) {
  if @held_by != finger { return }
  arrival = if is_picture_resized(@position, position) { Arrival.jump } else { :slide }
  if arrival == :slide and @motions.last()?.arrival == :slide { _ = @motions.pop() }
  @position = position
  @arrive(arrival)
}

fn Pointer.arrive(edit self, arrival: Arrival) {
  @motions.push(Motion { point: @position.point(), arrival })
}

// A new pan gets nothing of what was done in the old one. A pointer that's held goes on from where
// it is.
pub fn Pointer.enter_new_pan(edit self) {
  @motions.clear()
  if @held_by is not none { @arrive(:jump) }
}

pub fn Pointer.release(edit self, finger: Int) {
  if @held_by == finger { @held_by = none }
}

// Whether it has been up ever since its strokes were last taken.
pub spec fn Pointer.is_idle(self) -> Bool { @held_by is none and @motions.is_empty() }

// The strokes that have been made since the last call, in the water or within `margin` of it. A
// pointer that's held still makes one too.
pub fn Pointer.take_strokes(edit self, turntable: Turntable, margin: F32 = 0) -> List<Stroke> {
  claim if (old self).is_idle() { result.is_empty() }

  if @motions.is_empty() and @held_by is not none { @arrive(:slide) }

  var strokes = List<Stroke>()
  for motion in replace(edit @motions, []) {
    to = turntable.to_pan(motion.point)
    from = if motion.arrival == :slide { @place } else { to }
    whole = Stroke { from, to, is_first: motion.arrival == :landing }
    if whole.within(water_radius + margin) is some(stroke) { strokes.push(stroke) }
    @place = to
  }

  strokes
}
