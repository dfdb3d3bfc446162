// The whole experiment: the pan, and all that's drawn of it.
import browser
import graphics { Frame }
import shading { Camera2d, black, smoothstep, vec2 }
import ./chart { Chart }
import ./pan { Dials, Pan }
import ./surface

const steps_per_tick = 3

pub type World { pan: Pan, chart: Chart }

pub fn World.new() -> World { World { pan: Pan.new(Dials {}), chart: Chart() } }

// The page calls this 60 times for each second that passes.
pub fn World.tick(edit self) {
  for _ in 0..steps_per_tick { @pan.step(Dials {}) }
}

pub fn World.draw(edit self, canvas: HTMLCanvasElement) {
  @chart.update(@pan.survey())
  frame = Frame.new(canvas)
  pixel_size = 140 / F32(min(frame.width, frame.height))
  size = vec2(F32(frame.width), F32(frame.height)) * pixel_size
  latest = @chart
  frame.render_to_screen(black, (edit pass) => {
    pass.camera = Camera2d { top_left: size / -2, size }
    pass.fill(pixel => {
      place = pixel.position_2d()
      surface.color_at(latest, place, pixel_size) * smoothstep(60, 60 - pixel_size, place.length())
    })
  })
}
