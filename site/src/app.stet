// The page: it finds a GPU, moves the world on 60 times a second, and draws it on each frame.
import browser
import gpu
import graphics
import site
import ./world { World }

const config = site.Config { wasm: ["site/src/pan"] }

const tick_seconds = 1.0 / 60.0

var screen: HTMLCanvasElement? = none
var has_gpu: Bool? = none

// A browser may take its GPU away, as after a long sleep, and then have none for a while.
task find_gpu {
  loop {
    @has_gpu = await gpu.start()
    if @has_gpu == true {
      await gpu.lost()
      @has_gpu = none
    }

    await sleep(2s)
  }
}

task play {
  run while @has_gpu == true and @screen is some(canvas)

  var world = World()
  var last_frame = await Window.next_frame(), unspent = tick_seconds / 4.0
  loop {
    now = await Window.next_frame()

    // On a machine that can't keep up, the weather slows down and the frames keep coming.
    unspent = min(unspent + (now - last_frame) / 1000.0, 2.25 * tick_seconds)
    last_frame = now
    while unspent >= tick_seconds {
      world.tick()
      unspent -= tick_seconds
    }

    graphics.resize_to_display(canvas)
    world.draw(canvas)
  }
}

view Page() {
  <main>
    <canvas
      role="img"
      aria-label="A spinning pan of water, seen from above."
      on.mount={@screen = element}
    ></canvas>
    if @has_gpu == false { <p role="alert">"This page needs WebGPU."</p> }
  </main>
}
