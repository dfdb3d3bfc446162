// What the pointer does to the pan from one tick to the next.
import shading { Vec2, saturate }
import ./apparatus
import ./turntable { Turntable }

// The pointer's path through the pan during one tick. `is_first` is true as it comes down.
pub data Stroke { from: Vec2, to: Vec2, is_first: Bool = false }

pub fn Stroke.distance_to(self, place: Vec2) -> F32 {
  path = @to - @from
  along = saturate((place - @from).dot(path) / (path.length_squared() + 1e-6))
  (place - @from.mix(@to, along)).length()
}

// `point` is in the picture, so the pan may turn under it. `has_landed` remembers a press until the
// next tick, which a quick tap may not last for.
pub type Pointer {
  point: Vec2? = none,
  held_by: Int? = none,
  has_landed: Bool = false,
  last_place: Vec2? = none,
}

pub fn Pointer.new() -> Pointer { Pointer {} }

// Only the first finger to come down is followed, or strokes would jump between two of them.
pub fn Pointer.press(edit self, finger: Int, point: Vec2) {
  if @held_by is none { self = Pointer { point, held_by: finger, has_landed: true } }
}

pub fn Pointer.move(edit self, finger: Int, point: Vec2) {
  if @held_by == finger { @point = point }
}

pub fn Pointer.release(edit self, finger: Int) {
  if @held_by == finger { @held_by = none }
}

// The stroke that's been made since the last call, if the pointer is down in the water.
pub fn Pointer.take_stroke(edit self, turntable: Turntable) -> Stroke? {
  has_landed = replace(edit @has_landed, false)
  last_place = @last_place.take()
  place = turntable.to_pan(try @point)
  if (@held_by is none and not has_landed) or place.length() > apparatus.water_radius {
    return none
  }

  @last_place = place
  Stroke { from: last_place else place, to: place, is_first: last_place is none }
}
