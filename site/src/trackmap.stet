// The lasting map that old tracks blend into. It counts how much track of each turning has been
// laid near each of its points, so it stays the same size however much that is.
import gpu
import shading { Rgba, Vec2, srgb }
import ./circling { Turning }
import ./grid
import ./spot { Spot, parts }

// The map's points are half a cell apart, in rows from the top left.
const points_per_cell = 2
const spacing = parts / points_per_cell
const side = grid.side * points_per_cell

// Each point has a count for each of the two turnings.
const row_size = 2 * side

// A track is laid on the map as a row of dots, each shared among the four points around it.
const dots_per_cell = 8

// What an eddy adds to a point by passing right over it.
const one_crossing = spacing * spacing * dots_per_cell / points_per_cell

// A count has room for this many, which is far more than it takes to look as strong as it gets.
const most_crossings = 60_000

// `drawn` is the GPU's copy of the counts, which a browser may take away.
pub type TrackMap { pub readonly counts: List<u32>, drawn: gpu.Buffer<u32> }
  where counts.size == side * row_size and drawn.size == side * row_size

pub fn TrackMap.new() -> TrackMap {
  counts = List.filled(side * row_size, u32(0))
  TrackMap { drawn: gpu.Buffer.of(counts), counts }
}

pub fn TrackMap.move_to_new_gpu(edit self) { @drawn = gpu.Buffer.of(@counts) }

pub spec fn TrackMap.records(self, spot: Spot, turning: Turning) -> Bool {
  @counts[slot_of(spot, 0, turning)] > 0
}

// The dots stop just short of `from`, where the piece before this one ended.
pub fn TrackMap.add(edit self, from: Vec2, to: Vec2, turning: Turning) {
  claim @records(Spot(to), turning)
  claim every slot, count in @counts { count >= (old @counts)[slot] }

  dots = ((to - from).length() * dots_per_cell + 0.5).to_int()
    else panic("a piece's length isn't a number")
  @add_dot(Spot(to), turning)
  for k in 1..dots { @add_dot(Spot(to.mix(from, F32(k) / F32(dots))), turning) }

  (from_row, to_row) = (Spot(from).y / spacing, Spot(to).y / spacing)
  @copy_to_gpu(min(from_row, to_row) * row_size, (max(from_row, to_row) + 2) * row_size)
}

fn TrackMap.add_dot(edit self, dot: Spot, turning: Turning) {
  claim @records(dot, turning)
  claim every slot, count in @counts { count >= (old @counts)[slot] }

  for corner in 0..4 {
    edit count = @counts[slot_of(dot, corner, turning)]
    if count < most_crossings * one_crossing { count += share_of(dot, corner) }
  }
}

fn TrackMap.copy_to_gpu(edit self, start: Size, end: Size) {
  changed = @counts[start..end]
  @drawn.edit_items((edit all) => gpu.each(edit all[start..end], (k, edit count) => {
    count = changed[k]
  }))
}

// One of the four points around a spot, in rows from the top left.
type Corner = Int where 0 <= it < 4

fn slot_of(spot: Spot, corner: Corner, turning: Turning) -> Size {
  (spot.y / spacing + corner / 2) * row_size + (spot.x / spacing + corner % 2) * 2 + Int(turning)
}

// The nearer a point is, the larger its share. The four add up to `spacing * spacing`.
fn share_of(spot: Spot, corner: Corner) -> u32 {
  (right, down) = (spot.x % spacing, spot.y % spacing)
  width = if corner % 2 == 0 { spacing - right } else { right }
  height = if corner / 2 == 0 { spacing - down } else { down }
  u32(width * height)
}

// ## Drawing

const mint = srgb(Turning.clockwise.color)
const gold = srgb(Turning.counterclockwise.color)

// One crossing is enough to show, and each later one adds less than the last. Where both turnings
// have passed, their colors are mixed by how often each has.
pub fn TrackMap.color_at(self, place: Vec2, opacity: F32) -> Rgba {
  spot = Spot(place)
  clockwise = @crossings(spot, :clockwise)
  all = clockwise + @crossings(spot, :counterclockwise)
  if all == 0 { return shading.transparent }
  strength = 0.1 * min(2 * all, 1) + 0.25 * all / (all + 10)
  gold.mix(mint, clockwise / all).with_alpha(strength * opacity)
}

fn TrackMap.crossings(self, spot: Spot, turning: Turning) -> F32 {
  var sum: F32 = 0
  for corner in 0..4 {
    sum += F32(@drawn.items()[slot_of(spot, corner, turning)]) * F32(share_of(spot, corner))
  }

  sum / (spacing * spacing) / one_crossing
}
