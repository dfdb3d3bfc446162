// The latest survey of the pan, kept in a texture so that shaders can read it between cells.
import graphics { Texture }
import shading { Rgba, Vec2, rgba, vec2 }
import ./grid { inner_end, inner_start, side }
import ./pan { Survey }

// Each pixel of `readings` is a cell. Red and green are its velocity, and blue is its warmth.
pub type Chart { readings: Texture }

pub fn Chart.new(survey: Survey) -> Chart {
  var chart = Chart { readings: graphics.create_writable_texture(side, side) }
  chart.update(survey)
  chart
}

pub fn Chart.update(edit self, survey: Survey) {
  @readings.fill((column, row) => {
    cell = nearest_wet_cell(column, row)
    velocity = survey.surface.at(cell)
    rgba(velocity.x, velocity.y, survey.warmth[cell], 0)
  })
}

// Dry cells repeat the water beside them, so that blending doesn't show the wall's steps.
fn nearest_wet_cell(column: Size, row: Size) -> Int {
  place = vec2(F32(column), F32(row)) - F32(side - 1) / 2
  inside = place * min(1, (grid.pan_radius - 1) / place.length())
  grid.cell_at(inside).clamp(inner_start, inner_end)
}

pub fn Chart.velocity(self, place: Vec2) -> Vec2 { @readings.sample(place / side + 0.5).rg() }

pub fn Chart.warmth(self, place: Vec2) -> F32 { sample_smoothly(@readings, place).b }

// Blends sixteen cells by a cubic spline, in four samples. A plain blend of four cells would put a
// kink in each contour at every cell's edge.
fn sample_smoothly(texture: Texture, place: Vec2) -> Rgba {
  from_first = place + F32(side - 1) / 2
  corner = from_first.map(shading.floor)
  (x, y) = (spline_taps(from_first.x - corner.x), spline_taps(from_first.y - corner.y))
  middle = corner + 0.5
  top = texture.sample((middle + vec2(x.before, y.before)) / side)
    .mix(texture.sample((middle + vec2(x.after, y.before)) / side), x.share_after)
  bottom = texture.sample((middle + vec2(x.before, y.after)) / side)
    .mix(texture.sample((middle + vec2(x.after, y.after)) / side), x.share_after)
  top.mix(bottom, y.share_after)
}

// Two places to sample along one axis, and how much the second of them counts.
data Taps { before: F32, after: F32, share_after: F32 }

fn spline_taps(t: F32) -> Taps {
  second = (4 - 6 * t * t + 3 * t * t * t) / 6
  fourth = t * t * t / 6
  share_before = (1 - t).powi(3) / 6 + second
  share_after = 1 - share_before
  Taps { before: second / share_before - 1, after: 1 + fourth / share_after, share_after }
}
