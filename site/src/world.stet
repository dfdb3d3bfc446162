// The whole experiment: the pan on its turntable, and all that's drawn of it.
import browser
import graphics { Frame }
import shading { Rgb, Vec2, vec2 }
import ./apparatus
import ./chart { Chart }
import ./grid
import ./ice
import ./pan { Dials, Pan }
import ./settings { Settings }
import ./specks { Specks }
import ./surface
import ./turntable { Turntable, View }

pub const tick_seconds = 1.0 / 60.0
const steps_per_tick = 3

pub type World { pan: Pan, turntable: Turntable, chart: Chart, specks: Specks }

pub fn World.new(dials: Dials) -> World {
  pan = Pan.new(dials)
  World { chart: Chart(pan.survey()), pan, turntable: Turntable(dials.spin), specks: Specks() }
}

// Moves the world on by `tick_seconds`.
pub fn World.tick(edit self, settings: Settings) {
  if settings.is_paused { return }
  @turntable.turn(tick_seconds, settings.dials.spin, settings.viewpoint)
  dials = Dials { ..settings.dials, spin: @turntable.spin }
  for _ in 0..steps_per_tick { @pan.step(dials) }
  @chart.update(@pan.survey())
  @specks.drift(@chart, steps_per_tick)
}

pub fn World.draw(self, canvas: HTMLCanvasElement, settings: Settings) {
  frame = Frame.new(canvas)
  view = @turntable.view(vec2(F32(frame.width), F32(frame.height)))
  (latest, heater) = (@chart, settings.dials.heater)
  frame.render_to_screen(apparatus.darkness, (edit pass) => {
    pass.camera = view.camera
    pass.fill(pixel => {
      point = pixel.position_2d()
      apparatus.surround(water_at(latest, view.to_pan(point), view), point, view, heater)
    })

    if settings.shows_streaks { @specks.draw(edit pass, @chart, view) }
  })
}

fn water_at(latest: Chart, place: Vec2, view: View) -> Rgb {
  if place.length() > grid.pan_radius { return apparatus.darkness }
  ice.cover(surface.color_at(latest, place, view.pixel), place, view)
}
