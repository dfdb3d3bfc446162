// The color of the water.
import shading { Rgb, Vec2, abs, fract, saturate, smoothstep, srgb, vec2 }
import ./chart { Chart }

const heat_colors: [Rgb; 7] = [
  srgb(0x4f9fc4),
  srgb(0x1c5f9c),
  srgb(0x14336e),
  srgb(0x231d4d),
  srgb(0x4d1f47),
  srgb(0x822c39),
  srgb(0xb85430),
]

const contours_per_depth = 16

// `pixel` is the width of a pixel, in cells.
pub fn color_at(chart: Chart, place: Vec2, pixel: F32) -> Rgb {
  warmth = chart.warmth(place)
  slope = vec2(
    chart.warmth(place + vec2(0.5, 0)) - warmth,
    chart.warmth(place + vec2(0, 0.5)) - warmth,
  ) * 2
  color = along_scale(heat_colors, warmth * 1.04)
  line = contour(warmth * contours_per_depth, slope.length() * contours_per_depth * pixel)
  color * (1 + line * 0.5)
}

// The color that's the share `t` of the way along a scale.
fn along_scale(scale: [Rgb; 7], t: F32) -> Rgb {
  var color = scale[0]
  for k in 1..7 { color = color.mix(scale[k], saturate(t * 6 - F32(k - 1))) }
  color
}

// 1 on a thin line wherever `level` is a whole number, and 0 between the lines.
fn contour(level: F32, change_per_pixel: F32) -> F32 {
  pixels_away = abs(fract(level + 0.5) - 0.5) / (change_per_pixel + 0.0001)
  smoothstep(1.2, 0.2, pixels_away) * smoothstep(0.0005, 0.004, change_per_pixel)
}
