// Dye is counted in grains. A grain is never made, split or lost: it's in its bottle until it's
// dripped, and in the water from then until it's rinsed out.
import gpu
import math { tau }
import shading { Vec2, direction, fract }
import ./apparatus { water_radius }

pub const bottleful = 150_000

// `outward` is a share of the way from the pole to the wall, and `around` is a share of a turn. So
// there's no way to write a grain that's outside the pan. `depth` runs from 0 to 1 down through the
// warm layer, and on to 2 through the cold one.
pub data Grain { outward: u16, around: u16, depth: F32 }

// A grain at a place, or against the wall if the place is beyond it.
pub fn Grain.new(place: Vec2, depth: F32) -> Grain {
  Grain {
    outward: to_share(place.length() / water_radius),
    around: to_share(fract(place.y.atan2(place.x + 1e-9) / tau)),
    depth,
  }
}

pub fn Grain.place(self) -> Vec2 {
  direction(F32(@around) / 65_535 * tau) * (F32(@outward) / 65_535 * water_radius)
}

fn to_share(fraction: F32) -> u16 { u16((fraction * 65_535 + 0.5).to_int_clamped(0, 65_535)) }

// All the grains of one dye. The first `in_water` of them are in the pan.
pub type Grains {
  pub readonly all: gpu.Buffer<Grain>,
  pub readonly in_water: Size,
  pub readonly in_bottle: Size,
}
  claim @in_water + @in_bottle == bottleful and @all.size == bottleful

// Whether all the grains that were in the water still are, and in the same places.
pub spec fn Grains.keeps(self, earlier: Grains) -> Bool {
  @in_water >= earlier.in_water
    and every k in 0..earlier.in_water { identical(@all.items()[k], earlier.all.items()[k]) }
}

pub fn Grains.new() -> Grains {
  all = gpu.Buffer.filled_by(bottleful, _ => Grain { outward: 0, around: 0, depth: 0 })
  Grains { all, in_water: 0, in_bottle: bottleful }
}

// Drips in `wish` grains, or all that are left. `land` says where each one goes, from its number.
pub needs_grant(gpu.each) fn Grains.drip(edit self, wish: Size, land: pure fn(Size) -> Grain) {
  claim @in_water == old @in_water + min(wish, old @in_bottle)
  claim @keeps(old self)

  count = min(wish, @in_bottle)
  (from, to) = (@in_water, @in_water + count)
  @all.edit_items((edit all) => gpu.each(edit all[from..to], (k, edit grain) => {
    grain = land(from + k)
  }))

  @in_water += count
  @in_bottle -= count
}

// Moves each grain that's in the water.
pub needs_grant(gpu.each) fn Grains.drift(edit self, moved: pure fn(Grain) -> Grain) {
  claim @in_water == old @in_water

  in_water = @in_water
  @all.edit_items((edit all) => gpu.each(edit all[..in_water], (_, edit grain) => {
    grain = moved(grain)
  }))
}

// Draws every grain back into the bottle.
pub fn Grains.rinse(edit self) {
  claim @in_water == 0

  (@in_water, @in_bottle) = (0, bottleful)
}
