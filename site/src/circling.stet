// What counts as an eddy: a place that water circles. This is decided in whole numbers, and it has
// the last word, whatever the search in eddies.stet proposes.
import ./current { Current }
import ./grid { cell_count, inner_end, inner_start, is_wet, side }
import ./spot { Spot, parts }

// Directions are as they're seen from above. An eddy has no color of its own, only its turning's.
pub table Turning  | sign: Int | color: u32 {
  clockwise        | 1         | 0x62f2dc
  counterclockwise | -1        | 0xffd24d
}

claim Turning.clockwise.color != Turning.counterclockwise.color

// The velocity at each cell's center, in ten-thousandths of a cell in each step.
pub data Flow { right: List<i16>, down: List<i16> }
  where right.size == cell_count and down.size == cell_count

pub fn Flow.new(surface: Current) -> Flow {
  // Each speed is the mean of those through the cell's two edges, and has the same direction.
  claim every cell in inner_start..inner_end {
    is_mean_of(result.right[cell], surface.across[cell - 1], surface.across[cell])
      and is_mean_of(result.down[cell], surface.down[cell - side], surface.down[cell])
  }

  var right = List.filled(cell_count, i16(0)), down = List.filled(cell_count, i16(0))
  for cell in inner_start..inner_end {
    right[cell] = whole_mean(surface.across[cell - 1], surface.across[cell])
    down[cell] = whole_mean(surface.down[cell - side], surface.down[cell])
  }

  Flow { right, down }
}

spec fn is_mean_of(whole: i16, first: F32, second: F32) -> Bool {
  if first.abs() <= 1 and second.abs() <= 1 {
    (F64(whole) - (F64(first) + F64(second)) * 5000.0).abs() < 1.1
  } else {
    true
  }
}

inline fn whole_mean(first: F32, second: F32) -> i16 {
  claim is_mean_of(result, first, second)

  i16(((first + second) * 5000).to_int_clamped(-10_000, 10_000))
}

// Water that's slower than this doesn't count as circling.
const least_speed = 40

// This is in cells.
pub const ring_radius = 4

// The points that are looked at, as steps right and down from the center, in parts of a cell. There
// is one for each 15 degrees, so they're about a cell apart.
const ring: [(i16, i16); 24] = [
  (1024, 0), (989, 265), (887, 512), (724, 724), (512, 887), (265, 989),
  (0, 1024), (-265, 989), (-512, 887), (-724, 724), (-887, 512), (-989, 265),
  (-1024, 0), (-989, -265), (-887, -512), (-724, -724), (-512, -887), (-265, -989),
  (0, -1024), (265, -989), (512, -887), (724, -724), (887, -512), (989, -265),
]

// Whether water goes this way around a spot, at every point of the ring.
pub fn Flow.circles(self, center: Spot, turning: Turning) -> Bool {
  ring.all(((x, y)) => @passes_around(center, x, y, turning))
}

// The water has to be moving around the center at least half as fast as it moves in or out. That
// rules out a straight shear, which a test of direction alone could take for an eddy.
fn Flow.passes_around(self, center: Spot, x: i16, y: i16, turning: Turning) -> Bool {
  point = center.moved(x, y) else return false
  (right, down) = (point.blend(@right), point.blend(@down))
  (clockwise, outward) = (x * down - y * right, x * right + y * down)
  around = if turning == :clockwise { clockwise } else { -clockwise }
  least = (least_speed * parts * parts) * (ring_radius * parts)
  is_wet(point.cell()) and around >= least and 2 * around >= outward.abs()
}

// Seen from above, a clockwise eddy's water goes right along its top, down its right side, left
// along its bottom and up its left side. A counterclockwise one's does the opposite. So neither
// still water nor a steady stream is ever an eddy, and nothing turns both ways.
pub proof fn turning_is_what_it_looks_like(flow: Flow, center: Spot, turning: Turning) {
  require flow.circles(center, turning)

  spec reach = ring_radius * parts
  spec sign = if turning == :clockwise { 1 } else { -1 }

  claim sign * Spot { ..center, y: center.y - reach }.blend(flow.right) > 0
  claim sign * Spot { ..center, x: center.x + reach }.blend(flow.down) > 0
  claim sign * Spot { ..center, y: center.y + reach }.blend(flow.right) < 0
  claim sign * Spot { ..center, x: center.x - reach }.blend(flow.down) < 0
}

// Water goes an eddy's way at each of 24 points that are 4 cells from its center, to within a part.
pub proof fn the_whole_ring_is_circled(flow: Flow, center: Spot, turning: Turning, k: Size) {
  require flow.circles(center, turning) and k < 24

  spec x = Int(ring[k].0)
  spec y = Int(ring[k].1)
  spec point = Spot { x: center.x + x, y: center.y + y }
  spec sign = if turning == :clockwise { 1 } else { -1 }

  claim 1023 * 1023 < x * x + y * y < 1025 * 1025
  claim sign * (x * point.blend(flow.down) - y * point.blend(flow.right)) > 0
}

// `id` follows an eddy from one look to the next, and `center` is where it's drawn.
pub data Sighting { id: Int, center: Spot, turning: Turning }

// The eddies that are being tracked, and the latest flow.
pub type Watch { pub readonly flow: Flow, pub readonly tracked: List<Sighting> }
  // An eddy is tracked only while water circles it, in the direction that gives it its color.
  claim every eddy in @tracked { @flow.circles(eddy.center, eddy.turning) }

// Tracks just those of the proposed eddies that water circles.
pub fn Watch.new(take flow: Flow, proposed: [Sighting]) -> Watch {
  claim identical(result.flow, flow)
  claim result.tracked == proposed.filter(eddy => flow.circles(eddy.center, eddy.turning))

  tracked = proposed.filter(eddy => flow.circles(eddy.center, eddy.turning))
  Watch { flow, tracked }
}
