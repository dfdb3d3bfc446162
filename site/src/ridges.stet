// The ridges on the bottom of the pan, which stand for mountain ranges.
import shading { clamp, smoothstep }
import ./current { Field }
import ./grid
import ./stroke { Stroke }

// A ridge's crest is this share of the way to the surface.
pub const crest_height: F32 = 0.3

const half_width: F32 = 7

// Flatten is promised to level a ridge from 2 cells off its line, as its claim says. It levels one
// cell more than that needs, since a real hand's place is rounded to a pixel, and then fades out.
const level_reach: F32 = half_width + 3
const fade_reach: F32 = 14

// A ridge rises by no more than this in a step, or it would throw up a great wave.
const growth: F32 = 0.002

// These are heights. The picture shows the bottom as it's been drawn. The water rests on the real
// one, which follows it as the pan runs.
pub type Ridges { pub readonly drawn_bottom: Field, pub readonly real_bottom: Field }

pub fn Ridges.flat() -> Ridges {
  Ridges { drawn_bottom: current.zeros(), real_bottom: current.zeros() }
}

pub fn Ridges.raise(edit self, stroke: Stroke) {
  for cell, edit drawn in @drawn_bottom {
    drawn = max(drawn, crest_height * cross_section(stroke, cell))
  }
}

pub fn Ridges.flatten(edit self, stroke: Stroke) {
  claim identical(@real_bottom, old @real_bottom)

  // It raises nothing, leaves distant cells alone, and levels the whole width of a ridge whose line
  // is up to 2 cells from the stroke.
  claim every cell, drawn in @drawn_bottom {
    (distance, was) = (stroke.distance_to(grid.place_of(cell)), (old @drawn_bottom)[cell])
    not (drawn > was)
      and (if distance > 14 { identical(drawn, was) })
      and (if distance <= half_width + 2 { not (drawn > 0) })
  }

  for cell, edit drawn in @drawn_bottom {
    distance = stroke.distance_to(grid.place_of(cell))
    if distance < fade_reach {
      drawn = min(drawn, crest_height * smoothstep(level_reach, fade_reach, distance))
    }
  }
}

// This falls from 1 on the stroke to 0 at the foot of its ridge.
fn cross_section(stroke: Stroke, cell: grid.Cell) -> F32 {
  smoothstep(half_width, 0, stroke.distance_to(grid.place_of(cell)))
}

// What's beyond the wall can't be seen, and nor can a low sliver at the edge of Flatten's reach.
pub fn Ridges.any_is_drawn(self) -> Bool {
  for cell, drawn in @drawn_bottom {
    if grid.is_wet(cell) and drawn > crest_height / 100 { return true }
  }

  false
}

pub fn Ridges.grow(edit self) {
  for cell, edit height in @real_bottom {
    height += clamp(@drawn_bottom[cell] - height, -growth, growth)
  }
}
