// Specks of powder that float on the water. Each is drawn as a streak along the current, as it
// would be in a long exposure, so the jet stands out as a band of long, bright strokes.
import gpu
import graphics { RenderPass }
import math { pi, tau }
import shading { Rgb, Vec2, abs, direction, random, rgb, sin, smoothstep, sqrt }
import ./apparatus { water_radius }
import ./textures { Textures }
import ./turntable { View }

const speck_count = 3600

// A speck sinks after this many steps and another is scattered, so that they stay evenly spread.
const lifetime: F32 = 420

// A streak is made of this many straight pieces.
const pieces = 8

// `age` runs from 0 to 1.
data Speck { place: Vec2, age: F32 }

pub type Specks { all: gpu.Buffer<Speck>, seed: u32 = 0 }

pub fn Specks.new() -> Specks {
  Specks {
    all: gpu.Buffer.filled_by(speck_count, k => Speck { place: scattered(k, 0), age: random(-k) }),
  }
}

fn scattered(speck: Size, seed: u32) -> Vec2 {
  first = Int(seed) * 2 * speck_count +% 2 *% speck
  direction(random(first) * tau) * (sqrt(random(first +% 1)) * water_radius)
}

pub fn Specks.drift(edit self, textures: Textures, steps: F32) {
  @seed = @seed +% 1
  seed = @seed
  @all.each((k, edit speck) => {
    speck.place = textures.carry(speck.place, :warm, steps)
    speck.age += steps / lifetime
    if speck.age >= 1 {
      speck = Speck { place: scattered(k, seed), age: speck.age - 1 }
    }
  })
}

// `across` runs from -1 to 1 over a streak's width.
data StreakPoint { across: F32, color: Rgb, opacity: F32 }

pub fn Specks.draw(self, edit pass: RenderPass, textures: Textures, view: View) {
  pass.draw(
    :triangle_strip,
    2 * (pieces + 1),
    speck_count,
    :add,
    (corner, k) => {
      (place, point) = streak_corner(try @all.items().get(k), corner, textures, view)
      (view.camera.project(view.from_pan(place)), point)
    },
    (_, point, _) => point.color.with_alpha(point.opacity * (1 - abs(point.across))),
  )
}

// The corners come in pairs, from the speck back along the way that it came.
fn streak_corner(
  speck: Speck,
  corner: Size,
  textures: Textures,
  view: View,
) -> (Vec2, StreakPoint) {
  // Slow water gets a longer exposure, or its streaks would be too short to read.
  piece_steps = 3 / sqrt(textures.velocity(speck.place).length() + 0.004)
  var place = speck.place
  for _ in 0..min(corner / 2, pieces) { place = textures.carry(place, :warm, -piece_steps) }

  velocity = textures.velocity(place)
  across = F32(corner % 2) * 2 - 1
  half_width = max(0.16, view.pixel)

  // A streak fades toward its tail, at the wall, and as it slips under the ice.
  opacity = sin(speck.age * pi) * (1 - F32(corner / 2) / pieces).powi(2)
    * (0.13 + 0.42 * smoothstep(0.03, 0.15, velocity.length()))
    * smoothstep(water_radius, water_radius - 1.5, place.length())
    * smoothstep(11, 17, place.length()) * (0.16 / half_width)
  color =
    rgb(0.5, 0.85, 1).mix(rgb(1, 0.6, 0.35), smoothstep(0.3, 0.7, textures.warmth(speck.place)))
  aside = velocity.normalize_or_zero().perpendicular() * (across * half_width)
  (place + aside, StreakPoint { across, color, opacity })
}
