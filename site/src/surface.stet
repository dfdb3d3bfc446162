// The color of the water, which is a map of one of its properties.
import shading { Rgb, Vec2, abs, fract, saturate, smoothstep, srgb, tanh, vec2 }
import ./textures { Textures }

// `least` and `most` name the two ends of a map's scale. Old tracks are kept faint, except on the
// map that's meant for them.
pub table Mapping | label: Str | least: Str         | most: Str   | track_opacity: F32 {
  heat            | "Heat"     | "cold"             | "warm"      | 0.13
  speed           | "Speed"    | "still"            | "jet"       | 0.07
  swirl           | "Swirl"    | "counterclockwise" | "clockwise" | 0.07
  dark            | "Dark"     | "cold"             | "warm"      | 0.5
}

pub table scale_of(mapping: Mapping) -> [u32; 7] {
  :heat  => [0x4f9fc4, 0x1c5f9c, 0x14336e, 0x231d4d, 0x4d1f47, 0x822c39, 0xb85430]
  :speed => [0x0a0d22, 0x1a1c52, 0x342a86, 0x6436a6, 0xa044b0, 0xdc6c9c, 0xffc2a0]
  :swirl => [0xf0bc4a, 0xa86a20, 0x4c2f1c, 0x10131e, 0x123c4a, 0x1a8284, 0x58dcc8]
  :dark  => [0x14283c, 0x0f1d32, 0x0c1428, 0x0e0f20, 0x150f1d, 0x1d101a, 0x281418]
}

// A mapping with its colors ready for a shader.
pub data Palette { mapping: Mapping, colors: [Rgb; 7] }

pub fn Palette.new(mapping: Mapping) -> Palette {
  var colors = [shading.black; 7]
  for k, hex in scale_of(mapping) { colors[k] = srgb(hex) }
  Palette { mapping, colors }
}

const contour_count = 16

// `pixel` is the width of a pixel, in cells.
pub fn Palette.color_at(self, textures: Textures, place: Vec2, pixel: F32) -> Rgb {
  level = @level_at(textures, place)
  slope = vec2(
    @level_at(textures, place + vec2(0.5, 0)) - level,
    @level_at(textures, place + vec2(0, 0.5)) - level,
  ) * 2

  // The lines fall between the whole numbers, so that still water isn't all on one of them.
  line = contour(level * contour_count + 0.5, slope.length() * contour_count * pixel)
  @along_scale(level) * (1 + line * 0.5)
}

// How far along the scale a place is, from 0 to about 1.
fn Palette.level_at(self, textures: Textures, place: Vec2) -> F32 {
  match @mapping {
    :heat | :dark => textures.warmth(place) * 1.06
    :speed => tanh(textures.speed(place) * 7.5)
    :swirl => 0.5 + 0.5 * tanh(textures.swirl(place) * 30)
  }
}

fn Palette.along_scale(self, level: F32) -> Rgb {
  var color = @colors[0]
  for k in 1..7 {
    color = color.mix(@colors[k], saturate(level * 6 - F32(k - 1)))
  }

  color
}

// 1 on a thin line wherever `level` is a whole number, and 0 between the lines.
fn contour(level: F32, change_per_pixel: F32) -> F32 {
  pixels_away = abs(fract(level + 0.5) - 0.5) / (change_per_pixel + 0.0001)
  smoothstep(1.2, 0.2, pixels_away) * smoothstep(0.0005, 0.004, change_per_pixel)
}
