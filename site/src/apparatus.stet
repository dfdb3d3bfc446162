// Everything around the water: the pan's copper wall, its heater, the turntable and the bench.
import math { tau }
import shading { Rgb, Vec2, abs, exp, fract, gray, noise, rgb, sin, smoothstep, srgb, vec2 }
import ./turntable { View }

// Each part ends at this radius, in cells. The wall overlaps the last wet cells to hide their
// steps.
pub const water_radius: F32 = 60
const wall_radius: F32 = 61.8
const heater_radius: F32 = 64
const platter_radius: F32 = 68

// This is the page's background too, so the picture has no visible edge.
pub const darkness = srgb(0x0b0e14)

const copper = srgb(0xc47a4e)
const ember = rgb(1, 0.2, 0.025)
const steel = srgb(0x252b36)
const chalk = srgb(0xaab4c4)

// Puts the apparatus around the color of the water. `heater` runs from 0 to 1.
pub fn surround(water: Rgb, point: Vec2, view: View, heater: F32) -> Rgb {
  radius = point.length()
  wall_shadow = smoothstep(water_radius - 2.5, water_radius, radius).powi(2) * 0.45
  if radius < water_radius - view.pixel { return water * (1 - wall_shadow) }

  (place, room) = (view.to_pan(point), view.to_room(point))
  turns = place.y.atan2(place.x) / tau

  // The lamp hangs in the room, so a rider sees its gleam travel around the pan.
  gleam = abs(room.dot(vec2(0.6, 0.8)) / radius).powi(14)
  glow = ember * (heater * heater * 0.09 * exp(-abs(radius - heater_radius + 1) * 0.7))
  bench(room, view)
    .mix(platter(radius, turns, gleam, view) + glow, view.coverage(radius - platter_radius))
    .mix(coil(radius, turns, heater) + glow, view.coverage(radius - heater_radius))
    .mix(wall(radius, gleam), view.coverage(radius - wall_radius))
    .mix(water * (1 - wall_shadow), view.coverage(radius - water_radius))
}

fn wall(radius: F32, gleam: F32) -> Rgb {
  across = (radius - water_radius) / (wall_radius - water_radius)
  crown = max(4 * across * (1 - across), 0)
  copper * (0.12 + crown * (0.45 + gleam * 0.9)) + gray(crown.powi(6) * gleam * 0.3)
}

fn coil(radius: F32, turns: F32, heater: F32) -> Rgb {
  across = (radius - wall_radius) / (heater_radius - wall_radius) * 2 - 1
  wire =
    smoothstep(-0.3, 0.9, sin(turns * tau * 150 + across * 1.5)) * smoothstep(0.8, 0.3, abs(across))
  gray(0.004) + (steel * 2 + ember * (heater * heater * 1.1)) * wire
}

// The platter is marked off in degrees of longitude, with a bright bar at zero.
fn platter(radius: F32, turns: F32, gleam: F32, view: View) -> Rgb {
  from_edge = platter_radius - radius
  brushing = 0.85 + 0.3 * noise(vec2(radius * 9, 0))
  metal = steel * (brushing * (0.8 + gleam * 1.8) + smoothstep(0.35, 0, from_edge) * 1.5)
  small = view.coverage(max(from_mark(turns, 72, radius) - 0.06, abs(from_edge - 1.2) - 0.5))
  large = view.coverage(max(from_mark(turns, 12, radius) - 0.12, abs(from_edge - 1.9) - 1.2))
  zero = view.coverage(max(from_mark(turns, 1, radius) - 0.7, abs(from_edge - 1.9) - 1.3))
  metal.mix(chalk, max(small * 0.35, large * 0.7)).mix(gray(0.95), zero)
}

// The distance to the nearest of `count` marks that are spaced evenly around a circle.
fn from_mark(turns: F32, count: F32, radius: F32) -> F32 {
  abs(fract(turns * count + 0.5) - 0.5) / count * tau * radius
}

// The bench is ruled in squares, in a pool of light that fades out before the picture ends.
fn bench(room: Vec2, view: View) -> Rgb {
  from_rule = ((room / 8 + 0.5).map(fract) - 0.5).abs() * 8
  ruling = view.coverage(min(from_rule.x, from_rule.y) - 0.07)
  to_edge = view.camera.size / 2 - room.rotate(view.room_turn).abs()
  light = smoothstep(100, 66, room.length()) * smoothstep(0, 9, min(to_edge.x, to_edge.y))
  shadow = smoothstep(platter_radius + 4, platter_radius - 1, room.length())
  darkness.mix(darkness * ((2.4 + ruling * 4) * (1 - shadow * 0.85)), light)
}
