// The ridges as they look through the water.
import shading { Rgb, Vec2, abs, noise, smoothstep, sqrt, srgb, vec2 }
import ./ridges { crest_height }
import ./textures { Textures }
import ./turntable { View }

const rock = srgb(0xe2d6c0)

// Shows the bottom through the color of the water, more clearly where it's nearer the surface.
pub fn show_through(water: Rgb, textures: Textures, place: Vec2, view: View) -> Rgb {
  if textures.ridge(place) < 0.0001 { return water }

  // Relief only reads rightly if it's lit from the top of the picture, however the pan has turned.
  toward_light = view.to_pan(vec2(-0.6, -0.8))
  height = craggy_height(textures, place)
  facing = (height - craggy_height(textures, place + toward_light * 0.2)) * 20
  sunlight = 0.1 + 0.9 * smoothstep(-0.9, 1.1, facing)
  ground = (water * 1.5).mix(rock, smoothstep(0.05, 1, height) * 0.8) * sunlight
  water.mix(ground, smoothstep(0.01, 0.12, height) * 0.92)
}

// From 0 to about 1. The spurs and the sharp crest are only for show, and the water feels a smooth
// ridge.
fn craggy_height(textures: Textures, place: Vec2) -> F32 {
  wander = vec2(noise(place * 0.24), noise(place * 0.24 + 40)) * 4 - 2
  rounded = textures.ridge(place + wander) / crest_height
  peaked = 1 - sqrt(max(1 - rounded, 0) + 0.002)
  spurs =
    crease(place.rotate(vec2(0.26, 0.17))) * 0.85 + crease(place.rotate(vec2(0.3, -0.6))) * 0.15
  max(peaked, 0) * (0.7 + spurs * 0.4) + sqrt(max(rounded, 0)) * (spurs - 0.5) * 0.3
}

fn crease(at: Vec2) -> F32 { 1 - abs(2 * noise(at) - 1) }
