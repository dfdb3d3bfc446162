// Draws the badge on each eddy: an L for a low or an H for a high, with two arrows that go
// around it as the water does.
import gpu
import graphics { RenderPass }
import math { pi }
import shading { Quad, Rgb, Rgba, Vec2, abs, modulo, smoothstep, srgb, vec2 }
import ./badges { Badges }
import ./eddies { Eddy }
import ./turntable { View }

const ink = srgb(0x10131c)
const badge_radius: F32 = 1.75
const arrow_radius: F32 = 3.3

// `sign` is 1 if it turns clockwise, and -1 if not. `age` is in seconds, and `size` is a share of
// the full size.
data Marker { point: Vec2, color: Rgb, sign: F32, age: F32, is_low: Bool, size: F32 }

pub fn draw(edit pass: RenderPass, eddies: [Eddy], badges: Badges, view: View) {
  markers = eddies.map(eddy => Marker {
    point: view.from_pan(eddy.place()),
    color: srgb(eddy.turning.color),
    sign: F32(eddy.turning.sign),
    age: eddy.seconds_old(),
    is_low: eddy.life.is_low,
    size: badges.size_of(eddy),
  })

  pass.draw_quads(
    gpu.Buffer.of(markers),
    :alpha,
    marker => Quad.square(marker.point, arrow_radius + 1.5),
    (pixel, marker) => marker.color_at(pixel.position_2d() - marker.point, view),
  )
}

fn Marker.color_at(self, offset: Vec2, view: View) -> Rgba {
  at = offset / @size
  shape = min(at.length() - badge_radius, @from_arrows(at)) * @size
  letter = (if @is_low { from_letter_l(at) } else { from_letter_h(at) }) * @size
  color = ink.mix(@color, view.coverage(shape)).mix(ink, view.coverage(letter))

  // A soft dark edge keeps it clear against dye and ice.
  color.with_alpha(max(view.coverage(shape), 0.5 * smoothstep(0.5, 0, shape)))
}

// The distance to the nearer arrow. `behind` is measured back along its circle from its tip.
fn Marker.from_arrows(self, at: Vec2) -> F32 {
  behind = (modulo(@age * 2.4 - at.y.atan2(at.x + 1e-9) * @sign + 0.3, pi) - 0.3) * arrow_radius
  aside = abs(at.length() - arrow_radius)
  head = max((aside - behind * 0.5) * 0.9, behind - 1.25)
  shaft = max(aside - 0.2 * (1 - behind / 8), max(0.8 - behind, behind - 7))
  min(head, shaft)
}

fn from_letter_l(at: Vec2) -> F32 {
  min(
    from_box(at - vec2(-0.36, 0), vec2(0.18, 0.9)),
    from_box(at - vec2(0.1, 0.73), vec2(0.6, 0.17)),
  )
}

fn from_letter_h(at: Vec2) -> F32 {
  min(from_box(at.abs() - vec2(0.55, 0), vec2(0.18, 0.9)), from_box(at, vec2(0.55, 0.16)))
}

fn from_box(at: Vec2, half_size: Vec2) -> F32 {
  max(abs(at.x) - half_size.x, abs(at.y) - half_size.y)
}
