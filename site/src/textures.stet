// The latest survey of the pan, kept in textures so that shaders can read it between cells.
import graphics { Texture }
import shading { Rgba, Vec2, rgba, vec2 }
import ./current { Current, Field }
import ./grid { inner_end, inner_start, side }
import ./survey { Survey }
import ./water { Layer }

// Each pixel is a cell. In a layer's texture, red and green are its velocity, blue is its depth,
// and alpha is the share of it that sinks in each step, or rises if that's negative. In `extras`,
// red is the height of the drawn bottom, and green is the swirl at the surface.
pub type Textures { warm: Texture, cold: Texture, extras: Texture }

pub fn Textures.new(survey: Survey) -> Textures {
  var textures = Textures {
    warm: graphics.create_writable_texture(side, side),
    cold: graphics.create_writable_texture(side, side),
    extras: graphics.create_writable_texture(side, side),
  }

  textures.update(survey)
  textures
}

pub fn Textures.update(edit self, survey: Survey) {
  fill_layer(@warm, survey.upper, survey.warm, survey.chilled)
  fill_layer(@cold, survey.lower, survey.cold, survey.chilled)
  (heights, surface) = (survey.drawn_bottom, survey.upper)
  @extras.fill((column, row) => {
    cell = nearest_wet_cell(column, row)
    rgba(heights[cell], surface.swirl_at(cell), 0, 0)
  })
}

fn fill_layer(texture: Texture, flow: Current, depths: Field, chilled: Field) {
  texture.fill((column, row) => {
    cell = nearest_wet_cell(column, row)
    (velocity, depth) = (flow.at(cell), depths[cell])
    rgba(velocity.x, velocity.y, depth, chilled[cell] / (depth + 0.01))
  })
}

// Dry cells repeat the water beside them, so that blending doesn't show the wall's steps.
fn nearest_wet_cell(column: Size, row: Size) -> Int {
  place = vec2(F32(column), F32(row)) - F32(side - 1) / 2
  inside = place * min(1, (grid.pan_radius - 2) / place.length())
  grid.cell_at(inside).clamp(inner_start, inner_end)
}

fn Textures.reading(self, place: Vec2, layer: Layer) -> Rgba {
  uv = place / side + 0.5
  if layer == :warm { @warm.sample(uv) } else { @cold.sample(uv) }
}

// The velocity at the surface.
pub fn Textures.velocity(self, place: Vec2) -> Vec2 { @reading(place, :warm).rg() }

pub fn Textures.sinking(self, place: Vec2, layer: Layer) -> F32 { @reading(place, layer).a }

// Where a layer's current takes something in so many steps. Going by the velocity halfway along
// keeps it from spiraling out of an eddy.
pub fn Textures.carry(self, place: Vec2, layer: Layer, steps: F32) -> Vec2 {
  halfway = place + @reading(place, layer).rg() * (steps / 2)
  place + @reading(halfway, layer).rg() * steps
}

// The depth of the warm water, which is the heat that's in the pan at this place.
pub fn Textures.warmth(self, place: Vec2) -> F32 { sample_smoothly(@warm, place).b }

pub fn Textures.ridge(self, place: Vec2) -> F32 { sample_smoothly(@extras, place).r }

pub fn Textures.swirl(self, place: Vec2) -> F32 { sample_smoothly(@extras, place).g }

pub fn Textures.speed(self, place: Vec2) -> F32 { sample_smoothly(@warm, place).rg().length() }

// Blends sixteen cells by a cubic spline, in four samples. A plain blend of four cells would put a
// kink in each contour at every cell's edge.
fn sample_smoothly(texture: Texture, place: Vec2) -> Rgba {
  from_first = place + F32(side - 1) / 2
  corner = from_first.map(shading.floor)
  (x, y) = (spline_taps(from_first.x - corner.x), spline_taps(from_first.y - corner.y))
  middle = corner + 0.5
  top = texture.sample((middle + vec2(x.before, y.before)) / side)
    .mix(texture.sample((middle + vec2(x.after, y.before)) / side), x.share_after)
  bottom = texture.sample((middle + vec2(x.before, y.after)) / side)
    .mix(texture.sample((middle + vec2(x.after, y.after)) / side), x.share_after)
  top.mix(bottom, y.share_after)
}

// Two places to sample along one axis, and how much the second of them counts.
data Taps { before: F32, after: F32, share_after: F32 }

fn spline_taps(t: F32) -> Taps {
  second = (4 - 6 * t * t + 3 * t * t * t) / 6
  fourth = t * t * t / 6
  share_before = (1 - t).powi(3) / 6 + second
  share_after = 1 - share_before
  Taps { before: second / share_before - 1, after: 1 + fourth / share_after, share_after }
}
