// The chart of the profile, with warmth above and the winds below, and the ring that's picked on
// it.
import ./figures { Measure, dash, signed_text_of, text_of, to_tenths, whole_text_of }
import ./grid { Ring, ring_count }
import ./notebook { Row }
import ./profile { Profile, RingMeans }

// These are in the chart's own units, which are pixels in a wide window.
const width = 264.0
const height = 244.0
const left_edge = 30.0
const right_edge = 256.0

const last_ring = ring_count - 1

// A scale up the side of the chart, which puts `most` at the height `top` and `least` at `bottom`.
data Scale { title: Literal, least: Int, most: Int, top: F64, bottom: F64 }

const warmth_scale = Scale { title: "Warmth, %", least: 0, most: 100, top: 20, bottom: 80 }

// It reaches to the next ten, so that no wind is cut off.
fn wind_scale(rings: [RingMeans]) -> Scale {
  var most = 10
  for means in rings {
    most = max(most, max(means.top_wind.abs(), means.bottom_wind.abs()).to_int(:up).round_up(10))
  }

  Scale {
    title: "Wind, cells a second (+ is counterclockwise)",
    least: -most,
    most,
    top: 110,
    bottom: 210,
  }
}

fn Scale.y_of(self, value: F64) -> F64 {
  @bottom + (@top - @bottom) * (value - F64(@least)) / F64(@most - @least)
}

fn x_of(ring: Int) -> F64 { left_edge + (right_edge - left_edge) * F64(ring) / last_ring }

fn ring_under(event: PointerEvent) -> Ring {
  share = (event.x * width / event.width - left_edge) / (right_edge - left_edge)
  (share * last_ring).round().to_int_clamped(0, last_ring)
}

table Series | label: Str {
  warmth     | "Warmth"
  top        | "Top wind"
  bottom     | "Bottom wind"
}

fn Series.value_in(self, means: RingMeans) -> Measure {
  match self {
    :warmth => means.warmth
    :top => means.top_wind
    :bottom => means.bottom_wind
  }
}

fn Series.text_in(self, means: RingMeans) -> Text {
  figure = to_tenths(@value_in(means))
  if self == :warmth { "{text_of(figure)}%" } else { signed_text_of(figure) }
}

fn Series.points_of(self, profile: Profile, winds: Scale) -> Text {
  scale = if self == :warmth { warmth_scale } else { winds }
  List
    .filled_by(ring_count, ring => {
      "{x_of(ring).to_fixed(1)},{scale.y_of(F64(@value_in(profile.rings[ring]))).to_fixed(1)}"
    })
    .join(" ")
}

// These are a slider's keys. With no ring picked, they start from the middle one.
fn ring_after(key: Str, picked: Ring?) -> Ring? {
  step = match key {
    "ArrowLeft" | "ArrowDown" => -1
    "ArrowRight" | "ArrowUp" => 1
    "PageDown" => -10
    "PageUp" => 10
    "Home" => return 0
    "End" => return last_ring
    else => return none
  }

  from = picked else return last_ring / 2
  Ring((from + step).clamp(0, last_ring))
}

fn spoken_text(profile: Profile, picked: Ring?) -> Text {
  ring = picked else return "No ring is picked"
  values = Series.all.map(series => "{series.label} {series.text_in(profile.rings[ring])}")
  "Ring {ring}: {values.join(", ")}"
}

// The profile of each row that's `chosen` lies faintly under the live one.
pub view ProfilePlot(profile: Profile, chosen: [Row], edit picked: Ring?) {
  var is_dragging = false
  live winds = wind_scale(profile.rings + chosen.flat_map(row => row.profile.rings))

  <svg
    id="plot"
    viewBox="0 0 {width} {height}"
    role="slider"
    tabindex="0"
    aria-label="Ring of the profile"
    aria-valuemin="0"
    aria-valuemax={last_ring}
    aria-valuenow={@picked else last_ring / 2}
    aria-valuetext={spoken_text(profile, @picked)}
    on.pointerdown={if event.button == 0 { (@is_dragging, @picked) = (true, ring_under(event)) }}
    on.pointermove={if @is_dragging { @picked = ring_under(event) }}
    on.pointerup={@is_dragging = false}
    on.pointercancel={@is_dragging = false}
    on.keydown={
      if event.ctrl or event.alt or event.meta { return }
      if event.key == "Escape" { @picked = none }
      @picked = ring_after(event.key, @picked) else return
      event.prevent_default()
    }
  >
    <Axis scale={warmth_scale}/>
    <Axis scale={@winds}/>
    for ring in 0..ring_count by 10 {
      <text class="ring" x={x_of(ring)} y={@winds.bottom + 15}>{ring}</text>
    }
    <text x={x_of(0)} y={height - 4} text-anchor="middle">"Pole"</text>
    <text x={x_of(30)} y={height - 4} text-anchor="middle">"Ring, in cells from the middle"</text>
    <text x={width} y={height - 4} text-anchor="end">"Rim"</text>
    <g class="faint">
      for row in chosen { <Lines profile={row.profile} winds={@winds}/> }
    </g>
    <Lines class="live" profile={profile} winds={@winds}/>
    if @picked is some(ring) {
      <path
        class="picked"
        d="M{x_of(ring)} {warmth_scale.top}V{warmth_scale.bottom}M{x_of(ring)} {@winds.top}V{@winds.bottom}"
      />
    }
  </svg>
  <RingValues profile={profile} picked={edit @picked}/>
}

view Lines(profile: Profile, winds: Scale, ...g) {
  <g ...>
    for series in Series.all {
      <polyline class="series-{series.name}" points={series.points_of(profile, winds)}/>
    }
  </g>
}

view Axis(scale: Scale) {
  <text x="0" y={scale.top - 10}>{scale.title}</text>
  for k, value in [scale.least, (scale.least + scale.most) / 2, scale.most] key k {
    y = scale.y_of(F64(value))
    <line class.zero={value == 0} x1={left_edge} x2={right_edge} y1={y} y2={y}/>
    <text class="level" x={left_edge - 5} y={y + 4}>{whole_text_of(value)}</text>
  }
}

// This is the chart's key too.
view RingValues(profile: Profile, edit picked: Ring?) {
  <p class="caption picked-ring">
    if @picked is some(ring) {
      <strong>"Ring {ring}"</strong>
      <button
        class="link"
        aria-label="Clear the ring"
        on.click={
          @picked = none
          Window.focus("plot")
        }
      >
        "Clear"
      </button>
    } else {
      <small>"Pick a ring by pointer or arrow keys."</small>
    }
  </p>
  <dl class="ring-values">
    for series in Series.all {
      <div class="series-{series.name}">
        <dt>{series.label}</dt>
        <dd>{@picked.map(ring => series.text_in(profile.rings[ring])) else dash}</dd>
      </div>
    }
  </dl>
}
