// The page: it finds a GPU, moves the world on 60 times a second, and draws it on each frame.
import browser
import gpu
import graphics
import shading { Vec2, vec2 }
import site
import widgets/toasts
import ./clock { tick_seconds }
import ./controls { CapControls, Chores, MapControls, TurntableControls }
import ./crosshair { Crosshair }
import ./grid { Edge, Ring }
import ./pan { Dials }
import ./plot { ProfilePlot }
import ./pointer { Pointer, Position }
import ./readings { Accounts, CapAccounts, EddyCounts, Gauges }
import ./settings { Chore, Settings }
import ./sheet { RecordButton, Sheet }
import ./tools { Tools }
import ./turntable { picture_radius }
import ./world { Readings, World }

const config = site.Config { wasm: ["site/src/pan"] }

// Figures that changed on every frame couldn't be read.
const reading_milliseconds = 250.0

const lost_dye_notice =
  "The browser reset its graphics, so the dye is back in its bottles. All else is as you left it."

const picture_box = "{-picture_radius} {-picture_radius} {2 * picture_radius} {2 * picture_radius}"

// Something for the world to do on the next frame. These are kept in order, so that a row has the
// dials, the edge and the pan of its own press, however slow the frames are.
type Request = chore(Chore) | note_dial_change | record(Dials, Edge)

var screen: HTMLCanvasElement? = none
var has_gpu: Bool? = none
var gpus_found = 0
var chosen = Settings {}
var hand = Pointer()
var crosshair = Crosshair()
var requests = List<Request>()
var latest: Readings? = none
var picked_ring: Ring? = none
var shows_cap = false
var cap_edge: Edge = 36

// A browser may take its GPU away, as after a long sleep, and then have none for a while.
task find_gpu {
  loop {
    @has_gpu = await gpu.start()
    if @has_gpu == true {
      @gpus_found += 1
      await gpu.lost()
      @has_gpu = none
      @hand = Pointer()
    }

    await sleep(2s)
  }
}

task watch_dials {
  restart on @chosen.dials

  @requests.push(:note_dial_change)
}

// The world lives as long as this task, so the task has to outlast any one GPU.
task play {
  run while @gpus_found > 0 and @screen is some(canvas)

  var world = World(@chosen.dials), gpu_in_use = @gpus_found
  var last_frame = await Window.next_frame(), unspent = tick_seconds / 4.0, next_reading = 0.0
  loop {
    now = await Window.next_frame()

    // On a machine that can't keep up, the weather slows down and the frames keep coming.
    unspent = min(unspent + (now - last_frame) / 1000.0, 2.25 * tick_seconds)
    last_frame = now
    if @has_gpu == true and gpu_in_use != @gpus_found {
      if world.readings().grains_in_water > 0 { toasts.show(lost_dye_notice, duration: 0s) }
      world.move_to_new_gpu()
      gpu_in_use = @gpus_found
    }

    for request in replace(edit @requests, []) { carry_out(request, edit world) }
    if @has_gpu != true { continue }
    while unspent >= tick_seconds {
      @crosshair.tick(edit @hand)
      world.tick(@chosen, edit @hand)
      unspent -= tick_seconds
    }

    if now >= next_reading {
      @latest = world.readings()
      next_reading = now + reading_milliseconds
    }

    graphics.resize_to_display(canvas)
    world.draw(canvas, @chosen)
  }
}

fn carry_out(request: Request, edit world: World) {
  claim request is :chore(_) or world.has_weather_of(old world)

  match request {
    // Only a chore has to wait for a GPU.
    :chore(_) if @has_gpu != true => @requests.push(request)
    :chore(chore) => world.do_chore(chore, @chosen.dials)
    :note_dial_change => world.note_dial_change()
    :record(dials, edge) => {
      readings = world.readings()
      sheet.record(dials, edge, readings)
      @latest = readings
    }
  }
}

// This is all that sets New pan apart from the other chores. The pointer can't wait for the frame
// to hear of it, or a tap that came between the press and the frame would be lost with the old pan.
// No tick comes between them.
fn ask_for_new_pan() {
  @hand.enter_new_pan()
  @requests.push(:chore(:new_pan))
}

fn position_of(event: PointerEvent) -> Position {
  :in_pixels(vec2(F32(event.x), F32(event.y)), vec2(F32(event.width), F32(event.height)))
}

view Page() {
  <main class="dark">
    <div class="panel controls">
      <header>
        <h1>"Weather on a Turntable"</h1>
        <p>
          "A pan of water stands in for half the globe. Its icy center is the pole, and its warm rim is the equator."
        </p>
      </header>
      <Tools tool={edit @chosen.tool} in_bottles={@latest?.in_bottles else []}/>
      <TurntableControls settings={edit @chosen}/>
      <Chores on.chore={@requests.push(:chore(value))} on.new_pan={ask_for_new_pan()}/>
    </div>
    <div class="stage">
      <canvas
        role="application"
        tabindex="0"
        aria-label="A spinning pan of water, seen from above."
        aria-describedby="keys"
        on.mount={@screen = element}
        on.pointerdown={
          if event.button == 0 and @has_gpu == true { @hand.press(event.id, position_of(event)) }
        }
        on.pointermove={@hand.move(event.id, position_of(event))}
        on.pointerup={@hand.release(event.id)}
        on.pointercancel={@hand.release(event.id)}
        on.keydown={
          if @has_gpu != true or event.ctrl or event.alt or event.meta { return }
          if @crosshair.key_down(event.key, edit @hand) { event.prevent_default() }
        }
        on.keyup={@crosshair.key_up(event.key, edit @hand)}
        on.blur={@crosshair.let_go(edit @hand)}
      ></canvas>
      <KeyboardGuide point={@crosshair.point}/>
      <RingMarks picked={@picked_ring} shows_cap={@shows_cap} cap_edge={@cap_edge}/>
      if @has_gpu == false { <p role="alert">"This page needs WebGPU."</p> }
    </div>
    <div class="panel readings">
      <MapControls settings={edit @chosen}/>
      if @latest is some(counted) {
        <section aria-label="Instruments">
          <h2>"The weather, from pole to rim"</h2>
          <ProfilePlot
            profile={counted.profile}
            chosen={sheet.chosen_rows}
            picked={edit @picked_ring}
          />
          <Gauges readings={counted} edge={@cap_edge}/>
          <RecordButton on.record={@requests.push(:record(@chosen.dials, @cap_edge))}/>
          <CapControls is_drawn={edit @shows_cap} edge={edit @cap_edge}/>
        </section>
        <EddyCounts readings={counted}/>
        <Accounts readings={counted}/>
        <CapAccounts tally={counted.tally} edge={@cap_edge}/>
      }
    </div>
    <Sheet/>
    <toasts.ToastList/>
  </main>
}

// This lies over the picture, and shows only while the keyboard has the pan's focus.
view KeyboardGuide(point: Vec2) {
  <div class="guide">
    <svg viewBox={picture_box} aria-hidden="true">
      <path d="M-3 0h2m2 0h2M0-3v2m0 2v2" transform="translate({point.x} {point.y})"/>
    </svg>
    <small id="keys">"Move with the arrow keys, and hold Space to use the tool."</small>
  </div>
}

// These lie over the picture too. They're circles, so they needn't turn with the pan.
view RingMarks(picked: Ring?, shows_cap: Bool, cap_edge: Edge) {
  <svg class="ring-marks" viewBox={picture_box} aria-hidden="true">
    if shows_cap { <circle class="cap" r={cap_edge}/> }
    if picked is some(ring) { <circle class="picked" r={F64(ring) + 0.5}/> }
  </svg>
}
