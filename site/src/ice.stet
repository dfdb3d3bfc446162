// The ice at the pole: a cracked sheet, which breaks up into small floes toward its edge.
import shading { Rgb, Vec2, floor, noise, random, smoothstep, srgb, vec2 }
import ./grid
import ./turntable { View }

const floe_width: F32 = 4.2
const thin_ice = srgb(0xb4dcee)
const frost = srgb(0xf2fbff)

// Floats the ice on the color of the water.
pub fn cover(water: Rgb, place: Vec2, view: View) -> Rgb {
  if place.length() > grid.ice_radius { return water }

  floe = floe_at(place / floe_width)
  melting = smoothstep(5, grid.ice_radius - 3, floe.center.length() * floe_width)
  inside = (floe.from_crack - 0.012 - melting.powi(3) * 0.42) * floe_width
  frosting =
    noise(floe.center * 7) * 0.6 + noise(place * 1.7) * 0.2 + smoothstep(0.4, 0, inside) * 0.5
  opacity = view.coverage(-inside) * smoothstep(1, 0.95, melting) * (0.85 - melting * 0.35)
  water.mix(thin_ice.mix(frost, min(frosting, 1)), opacity)
}

data Floe { center: Vec2, from_crack: F32 }

// Each unit square has one floe's center in it, and a point belongs to the nearest center.
fn floe_at(point: Vec2) -> Floe {
  var nearest = center_near(point, 0)
  for k in 1..9 {
    center = center_near(point, k)
    if (center - point).length() < (nearest - point).length() { nearest = center }
  }

  var from_crack: F32 = 1
  for k in 0..9 {
    other = center_near(point, k)
    if (other - nearest).length() > 0.001 {
      from_crack =
        min(from_crack, ((other + nearest) / 2 - point).dot((other - nearest).normalize_or_zero()))
    }
  }

  Floe { center: nearest, from_crack }
}

// The center in the k-th of the nine squares around a point.
fn center_near(point: Vec2, k: Int) -> Vec2 {
  square = point.map(floor) + vec2(F32(k % 3 - 1), F32(k / 3 - 1))
  seed = (square.x * 2 + square.y * 100 + 5000).to_int_clamped(0, 10_000)
  square + vec2(random(seed), random(seed + 1)) * 0.8 + 0.1
}
