// A tool's straight path through the pan during one tick.
import shading { Vec2, saturate, vec2 }

// `is_first` is true as the tool comes down.
pub data Stroke { from: Vec2, to: Vec2, is_first: Bool = false }

pub fn Stroke.distance_to(self, place: Vec2) -> F32 {
  path = @to - @from
  along = saturate((place - @from).dot(path) / (path.length_squared() + 1e-6))
  (place - @from.mix(@to, along)).length()
}

// The part of it that's within `radius` of the middle, if any is.
pub fn Stroke.within(self, radius: F32) -> Stroke? {
  if max(@from.length(), @to.length()) <= radius { return self }

  // These are measured along its line, from its start.
  (heading, length) = ((@to - @from).normalize_or_zero(), (@to - @from).length())
  nearest_middle = -@from.dot(heading)
  half_chord = max(radius.powi(2) - @from.cross(heading).powi(2), 0).sqrt()
  (enters, leaves) = (max(nearest_middle - half_chord, 0), min(nearest_middle + half_chord, length))
  if enters >= leaves { return none }
  Stroke { from: @from + heading * enters, to: @from + heading * leaves }
}

expect Stroke { from: vec2(0, 0), to: vec2(8, 0) }.distance_to(vec2(11, 4)) == 5
