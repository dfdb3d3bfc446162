// How large each eddy's badge is. A new one grows from a point as the weather runs.
import shading { smoothstep }
import ./eddies { Eddy }

const starting_size: F32 = 0.05
const seconds_to_grow: F32 = 0.4

// `full_sized` has the ids of the eddies that skip the growing.
pub type Badges { full_sized: List<Int> }

// A badge can't grow while no time passes, so this is for the eddies of a new pan or a paused one.
// Theirs are full-sized at once, and stay so when it runs.
pub fn Badges.full_sized_for(eddies: [Eddy]) -> Badges {
  claim result.are_full_sized(eddies)

  Badges { full_sized: eddies.map(eddy => eddy.id) }
}

pub spec fn Badges.are_full_sized(self, eddies: [Eddy]) -> Bool {
  every eddy in eddies { @size_of(eddy) == 1 }
}

// A share of the full size.
pub fn Badges.size_of(self, eddy: Eddy) -> F32 {
  if @full_sized.has(eddy.id) { return 1 }
  starting_size + (1 - starting_size) * smoothstep(0, seconds_to_grow, eddy.seconds_old())
}
