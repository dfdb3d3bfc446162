// How one layer of water moves: the shallow-water equations, in a frame that turns with the pan.
// Distances are in cells, times are in steps, and depths are in shares of the level water's depth.
import shading { Vec2, clamp, smoothstep, vec2 }
import ./carrying { FourCells }
import ./grid { Axis, cell_count, inner_end, inner_start, side, wetness }
import ./stroke { Stroke }
import ./water { Units }

// Nothing moves farther than this in a step, which keeps the sums stable whatever stirs the water.
pub const top_speed: F32 = 0.4

const viscosity: F32 = 0.005

// A fast flow is turbulent, and so has more drag than a slow one.
const turbulence: F32 = 0.025

// This resists squeezing and spreading, so it calms the sloshing and leaves the eddies alone.
const slosh_damping: F32 = 0.05

// Waves run faster in deeper water. Beyond this depth they would outrun the steps and break up into
// noise, so there the pressure's push is eased.
const safe_depth: F32 = 1.35

// A number for each cell.
pub type Field = List<F32> where it.size == cell_count

pub fn zeros() -> Field { List.filled(cell_count, 0) }

// `across` is the speed through each cell's right edge, and `down` that through its bottom edge.
pub data Current { across: Field, down: Field }

// What acts on a layer. `bending` is the angle by which the spin turns a flow to its right in each
// step, and `drag` is the share of its speed that's lost.
pub data Forces { pressure: [F32], depth: [F32], drag: [F32], bending: F32 }
  where pressure.size == cell_count and depth.size == cell_count and drag.size == cell_count

pub fn Current.still() -> Current { Current { across: zeros(), down: zeros() } }

// The current that runs along the lines of equal pressure, just fast enough for the spin's bending
// to balance the push. Water that starts this way doesn't slosh.
pub fn Current.balancing(pressure: Field, bending: F32) -> Current {
  // This is 1 / bending, but it goes to 0 when there's no spin to balance anything.
  gain = bending / (bending * bending + 0.0002)
  var current = Current.still()
  for cell in inner_start..inner_end {
    if [-side, -1, 0, 1, side].any(offset => wetness[cell + offset] == 0) { continue }
    slope = vec2(
      pressure[cell + 1] - pressure[cell - 1],
      pressure[cell + side] - pressure[cell - side],
    ) / 2
    current.across[cell] = slope.y * gain
    current.down[cell] = -slope.x * gain
  }

  current
}

// The velocity at a cell's center.
pub inline fn Current.at(self, cell: Int) -> Vec2 {
  vec2(@across[cell] + @across[cell - 1], @down[cell] + @down[cell - side]) / 2
}

// How fast the water turns clockwise about a cell's center.
pub inline fn Current.swirl_at(self, cell: Int) -> F32 {
  (@at(cell + 1).y - @at(cell - 1).y - @at(cell + side).x + @at(cell - side).x) / 2
}

// How many units of a layer this current would carry from each cell to the next in a step.
pub fn Current.wishes(self, layer: [Units], axis: Axis) -> List<i32> {
  require layer.size == cell_count

  speeds = if axis == :across { @across } else { @down }
  stride = axis.stride
  var wishes = List.filled(cell_count, i32(0))
  for cell in inner_start..inner_end {
    units = FourCells {
      behind: F32(layer[cell - stride]),
      here: F32(layer[cell]),
      next: F32(layer[cell + stride]),
      beyond: F32(layer[cell + 2 * stride]),
    }

    wishes[cell] = i32(units.carried_at(speeds[cell]).to_int_clamped(-9_000_000, 9_000_000))
  }

  wishes
}

// Drags the water along with a spoon, which also brings it to rest if it's held still.
pub fn Current.stir(edit self, stroke: Stroke) {
  path = stroke.to - stroke.from
  velocity = path.normalize_or_zero() * min(path.length() * 0.3, top_speed * 0.7)
  for cell in inner_start..inner_end {
    grip = 0.3 * smoothstep(6, 1, stroke.distance_to(grid.place_of(cell))) * wetness[cell]
    @across[cell] += (velocity.x - @across[cell]) * grip * wetness[cell + 1]
    @down[cell] += (velocity.y - @down[cell]) * grip * wetness[cell + side]
  }
}

pub fn Current.accelerate(edit self, forces: Forces) {
  (swirl, head) = (@swirl(), @head(forces.pressure))
  push_along(edit @across, @down, :across, swirl, head, forces)
  push_along(edit @down, @across, :down, swirl, head, forces)
}

// How fast the water turns clockwise about each cell's bottom right corner. It slips along the
// wall.
fn Current.swirl(self) -> Field {
  var swirl = zeros()
  for cell in inner_start..inner_end {
    is_open = wetness[cell] * wetness[cell + 1] * wetness[cell + side] * wetness[cell + side + 1]
    swirl[cell] = is_open * (@down[cell + 1] - @down[cell] - @across[cell + side] + @across[cell])
  }

  swirl
}

// Bernoulli's head, which is the pressure plus the energy of motion. Water is pushed down its
// slope.
fn Current.head(self, pressure: [F32]) -> Field {
  require pressure.size == cell_count

  var head = zeros()
  for cell in inner_start..inner_end {
    (left, right, top, bottom) = (@across[cell - 1], @across[cell], @down[cell - side], @down[cell])
    energy = (left * left + right * right + top * top + bottom * bottom) / 4
    head[cell] = pressure[cell] + energy - slosh_damping * (right - left + bottom - top)
  }

  head
}

// Updates the speeds along one axis. This is where the spin bends a flow: water that moves along
// the other axis gains speed along this one.
inline fn push_along(
  edit speeds: Field,
  crosswise: Field,
  axis: Axis,
  swirl: Field,
  head: Field,
  forces: Forces,
) {
  (ahead, aside) = (axis.stride, side + 1 - axis.stride)
  handedness: F32 = if axis == :across { 1 } else { -1 }
  for cell in inner_start..inner_end {
    next = cell + ahead
    sideways =
      (crosswise[cell] + crosswise[next] + crosswise[cell - aside] + crosswise[next - aside]) / 4
    turn = sideways * ((swirl[cell] + swirl[cell - aside]) / 2 - forces.bending)

    // A fast flow needs more viscosity than a slow one to stay smooth.
    shear = (viscosity + sideways * sideways) * (swirl[cell] - swirl[cell - aside])
    easing = safe_depth / max(forces.depth[cell], safe_depth)
    push = handedness * (turn - shear) + (head[cell] - head[next]) * easing
    drag = forces.drag[cell] + turbulence * (speeds[cell] * speeds[cell] + sideways * sideways)
    speed = speeds[cell] * (1 - drag) + push
    speeds[cell] = clamp(speed, -top_speed, top_speed) * wetness[cell] * wetness[next]
  }
}
