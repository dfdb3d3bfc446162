// The three dyes. They ride the warm current inward, sink at the ice, come back out along the
// bottom and rise at the rim, as the water does.
import graphics { Frame, RenderPass, Texture }
import math { tau }
import shading {
  Camera2d, Rgb, Rgba, Vec2, Vec4, direction, exp, mix, random, rgba, smoothstep, sqrt, srgb, vec2,
}
import ./apparatus { water_radius }
import ./grains { Grain, Grains }
import ./stroke { Stroke }
import ./textures { Textures }
import ./water

// `channel` is where the dye is counted in the picture of stains.
pub table Dye | label: Str | color: u32 | channel: Rgba {
  lime        | "Lime"     | 0xb4f83c   | rgba(1, 0, 0, 0)
  rose        | "Rose"     | 0xff6ec8   | rgba(0, 1, 0, 0)
  milk        | "Milk"     | 0xf6f0e0   | rgba(0, 0, 1, 0)
}

pub type Dyes { pub readonly bottles: List<Grains> } where bottles.size == Dye.all.size

pub fn Dyes.new() -> Dyes {
  Dyes { bottles: List.filled_by(Dye.all.size, _ => Grains()) }
}

// A new pan has a stroke of each dye, which the current has already drawn out into a ribbon.
pub fn Dyes.with_ribbons(textures: Textures) -> Dyes {
  var dyes = Dyes()
  dyes.drip(:lime, 40_000, Stroke { from: vec2(-28, 18), to: vec2(-44, 34) }, 3)
  dyes.drip(:rose, 40_000, Stroke { from: vec2(28, -4), to: vec2(55, -2) }, 3)
  dyes.drip(:milk, 40_000, Stroke { from: vec2(-14, -26), to: vec2(-32, -47) }, 3)
  for _ in 0..25 { dyes.drift(textures, 12) }
  dyes
}

pub fn Dyes.in_bottles(self) -> List<Size> { @bottles.map(bottle => bottle.in_bottle) }

pub fn Dyes.in_water(self) -> Int { @bottles.sum(bottle => Int(bottle.in_water)) }

// A touch lets a whole drop fall. After that the dye trickles, and runs faster if it's dragged.
pub fn Dyes.pour(edit self, dye: Dye, stroke: Stroke) {
  claim every k, bottle in @bottles { bottle.keeps((old @bottles)[k]) }
  claim every k, bottle in @bottles {
    k == Int(dye) or bottle.in_water == (old @bottles)[k].in_water
  }

  if stroke.is_first { return @drip(dye, 6000, stroke, 3.4) }
  count = 160 + (stroke.to - stroke.from).length() * 400
  @drip(dye, count.to_int_clamped(0, 20_000), stroke, 2)
}

fn Dyes.drip(edit self, dye: Dye, count: Size, stroke: Stroke, radius: F32) {
  @bottles[Int(dye)].drip(count, k => {
    seed = 4 *% k
    scatter = direction(random(seed) * tau) * (sqrt(random(seed +% 1)) * radius)
    Grain(stroke.from.mix(stroke.to, random(seed +% 2)) + scatter, 0.55 + random(seed +% 3) * 0.03)
  })
}

pub fn Dyes.rinse(edit self) {
  claim every bottle in @bottles { bottle.in_bottle == grains.bottleful }

  for edit bottle in @bottles { bottle.rinse() }
}

pub fn Dyes.drift(edit self, textures: Textures, steps: F32) {
  claim every k, bottle in @bottles { bottle.in_water == (old @bottles)[k].in_water }
  claim Grains.drift.calls.size == @bottles.size

  for edit bottle in @bottles { bottle.drift(grain => carried(grain, textures, steps)) }
}

fn carried(grain: Grain, textures: Textures, steps: F32) -> Grain {
  place = grain.place()
  layer = if grain.depth < 1 { water.Layer.warm } else { :cold }
  Grain(
    textures.carry(place, layer, steps),
    sunk(grain.depth, textures.sinking(place, layer) * steps),
  )
}

// A grain's depth after the share `sinking` of its layer has gone down, or up if that's negative.
// Water changes layer where the two meet, and the rest of each layer moves to fill in. The limits
// keep a grain in the water even where a layer is so thin that it's replaced many times over.
fn sunk(depth: F32, sinking: F32) -> F32 {
  leverage = if depth < 1 { depth } else { 2 - depth }
  shading.clamp(depth + leverage * sinking, 0.05, 1.95)
}

expect sunk(0.75, 0.5) == 1.125 and sunk(1.25, -0.5) == 0.875
expect sunk(1.5, 40) < 2 and sunk(0.5, -40) > 0

// ## Drawing

const stain_pixels = 768

const stain_camera = Camera2d {
  top_left: vec2(-water_radius, -water_radius),
  size: vec2(2 * water_radius, 2 * water_radius),
}

// A picture of how many grains of each dye are in each pixel. Those near the bottom count for less.
pub fn Dyes.stains(self, edit frame: Frame) -> Texture {
  claim every each_dye in Dye.all { Dyes.draw_grains(dye: each_dye).calls.size == 1 }

  frame.render_to_texture(stain_pixels, stain_pixels, shading.transparent, (edit pass) => {
    for dye in Dye.all { @draw_grains(edit pass, dye) }
  })
}

fn Dyes.draw_grains(self, edit pass: RenderPass, dye: Dye) {
  // One point is drawn for each grain that's in the water, and the points add up.
  claim RenderPass.draw.calls.size == 1
  claim before RenderPass.draw(_, shape, count, repeats, blend) {
    shape == :points and count == @bottles[Int(dye)].in_water and repeats == 1 and blend == :sum
  }

  (bottle, channel) = (@bottles[Int(dye)], dye.channel)
  pass.draw(
    :points,
    bottle.in_water,
    1,
    :sum,
    (k, _) => point_of(bottle, k),
    (_, weight, _) => channel * weight,
  )
}

// Where a grain goes in the picture of stains, and how much it counts for.
fn point_of(bottle: Grains, k: Size) -> (Vec4, F32)? {
  grain = try bottle.all.items().get(k)
  (stain_camera.project(grain.place()), mix(1, 0.3, smoothstep(0.85, 1.15, grain.depth)))
}

const lime = srgb(Dye.lime.color)
const rose = srgb(Dye.rose.color)
const milk = srgb(Dye.milk.color)

// Colors the water at a place with the dye that's in it.
pub fn stain(color: Rgb, stains: Texture, place: Vec2) -> Rgb {
  grains = blurred(stains, (place - stain_camera.top_left) / stain_camera.size)
  total = grains.r + grains.g + grains.b
  hue = (lime * grains.r + rose * grains.g + milk * grains.b) / (total + 0.0001)

  // A grain by itself barely shows, so that dye fades into a haze as it's stirred, and not to dust.
  color.mix(hue, 0.98 * (1 - exp(-0.8 * total * total / (total + 1.2))))
}

fn blurred(stains: Texture, uv: Vec2) -> Rgb {
  var sum = stains.sample(uv).rgb() * 0.28
  for k in 0..6 {
    sum += stains.sample(uv + direction(F32(k) * tau / 6) * (1.4 / stain_pixels)).rgb() * 0.12
  }

  sum
}
