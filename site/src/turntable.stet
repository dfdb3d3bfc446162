// The table that turns the pan, and the viewer, who rides on it or stands beside it.
import math { tau }
import shading { Camera2d, Vec2, direction, modulo, vec2 }

pub table Viewpoint | label: Str {
  riding            | "Ride along"
  standing          | "Stand beside"
}

// The picture reaches this many cells from the middle of the pan to its nearest edge.
pub const picture_radius = 71

// `spin` is in turns a minute, counterclockwise. The angles are in radians, clockwise, and are
// those at which the viewer sees the pan and the room. `riding` goes from 0 to 1 as they step on.
pub type Turntable {
  pub readonly spin: F32,
  pan_angle: F32 = 0,
  room_angle: F32 = 0,
  riding: F32 = 1,
}

pub fn Turntable.new(spin: F32) -> Turntable { Turntable { spin } }

// The table is heavy, so it takes a few seconds to reach a new speed.
pub fn Turntable.turn(edit self, seconds: F32, wanted_spin: F32, viewpoint: Viewpoint) {
  @spin = approach(@spin, wanted_spin, 4 * seconds)
  @riding = approach(@riding, if viewpoint == :riding { 1 } else { 0 }, 1.5 * seconds)
  angle = -@spin / 60 * tau * seconds
  @pan_angle = modulo(@pan_angle + angle * (1 - @riding), tau)
  @room_angle = modulo(@room_angle - angle * @riding, tau)
}

fn approach(from: F32, to: F32, most: F32) -> F32 { shading.clamp(to, from - most, from + most) }

// How the pan and the room appear in a picture. Points in the picture are measured in cells from
// its middle, and `pixel` is the width of one pixel.
pub data View { camera: Camera2d, pixel: F32, pan_turn: Vec2, room_turn: Vec2 }

pub fn Turntable.view(self, pixels: Vec2) -> View {
  pixel = 2 * picture_radius / min(pixels.x, pixels.y)
  View {
    camera: Camera2d { top_left: pixels * pixel / -2, size: pixels * pixel },
    pixel,
    pan_turn: direction(@pan_angle),
    room_turn: direction(@room_angle),
  }
}

// The point at `offset` from the top left corner of a picture of this size.
pub fn point_in_picture(offset: Vec2, size: Vec2) -> Vec2 {
  (offset - size / 2) * (2 * picture_radius / max(min(size.x, size.y), 1))
}

pub fn Turntable.to_pan(self, point: Vec2) -> Vec2 { point.rotate(direction(-@pan_angle)) }

pub fn View.from_pan(self, place: Vec2) -> Vec2 { place.rotate(@pan_turn) }

pub fn View.to_pan(self, point: Vec2) -> Vec2 { point.rotate(@pan_turn * vec2(1, -1)) }

pub fn View.to_room(self, point: Vec2) -> Vec2 { point.rotate(@room_turn * vec2(1, -1)) }

// How much of a pixel a shape covers, if the pixel is `distance` outside the shape's edge.
pub fn View.coverage(self, distance: F32) -> F32 { shading.saturate(0.5 - distance / @pixel) }
