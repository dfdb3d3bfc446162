// The panel of controls.
import icons { Icon }
import ./forecast { Experiment, Forecast }
import ./grid { Edge, farthest_edge, nearest_edge }
import ./pan { top_spin }
import ./settings { Chore, Settings }
import ./surface { Mapping, scale_of }
import ./swatch { Swatch }
import ./turntable { Viewpoint }

pub view TurntableControls(edit settings: Settings) {
  <section aria-label="Turntable">
    <label>
      <span class="caption">"Spin" <output>{spin_text(@settings.dials.spin)}</output></span>
      <input
        type="range"
        aria-label="Spin"
        min={-top_spin}
        max={top_spin}
        step="0.5"
        value={edit @settings.dials.spin}
      />
    </label>
    <div class="segmented" role="group" aria-label="Experiments">
      for experiment in Experiment.all {
        <button
          aria-pressed={@settings.dials.spin == experiment.spin}
          on.click={@settings.dials.spin = experiment.spin}
        >
          {experiment.label}
        </button>
      }
    </div>
    <p class="note forecast">"{Forecast(@settings.dials).words} Allow a minute or two."</p>
    <label>
      <span class="caption">
        "Rim heater" <output>"{(@settings.dials.heater * 100).to_fixed(0)}%"</output>
      </span>
      <input
        type="range"
        aria-label="Rim heater"
        min="0"
        max="1"
        step="0.05"
        value={edit @settings.dials.heater}
      />
    </label>
    <div class="row">
      <div class="segmented" role="group" aria-label="Viewpoint">
        for viewpoint in Viewpoint.all {
          <button
            aria-pressed={@settings.viewpoint == viewpoint}
            on.click={@settings.viewpoint = viewpoint}
          >
            {viewpoint.label}
          </button>
        }
      </div>
      <button
        class="icon"
        aria-label={if @settings.is_paused { "Resume" } else { "Pause" }}
        on.click={@settings.is_paused = not @settings.is_paused}
      >
        <Icon name={if @settings.is_paused { icons.play } else { icons.pause }}/>
      </button>
    </div>
  </section>
}

pub view MapControls(edit settings: Settings) {
  <section aria-label="Map">
    <div class="segmented" role="group" aria-label="Color the water by">
      for mapping in Mapping.all {
        <button aria-pressed={@settings.mapping == mapping} on.click={@settings.mapping = mapping}>
          {mapping.label}
        </button>
      }
    </div>
    <div>
      <div class="scale">
        for k, color in scale_of(@settings.mapping) key k { <Swatch color={color}/> }
      </div>
      <p class="caption ends">
        <small>{@settings.mapping.least}</small>
        <small>{@settings.mapping.most}</small>
      </p>
    </div>
    <div class="row">
      <label><input type="checkbox" checked={edit @settings.shows_streaks}/>"Streaks"</label>
      <label><input type="checkbox" checked={edit @settings.shows_eddies}/>"Eddies"</label>
      <label><input type="checkbox" checked={edit @settings.shows_tracks}/>"Tracks"</label>
    </div>
  </section>
}

pub view CapControls(edit is_drawn: Bool, edit edge: Edge) {
  <label><input type="checkbox" checked={edit @is_drawn}/>"Polar cap's edge"</label>
  <label class="caption cap-edge">
    "Cap's edge"
    <input
      type="range"
      aria-label="Cap's edge"
      min={nearest_edge}
      max={farthest_edge}
      step="1"
      value={edit @edge}
    />
    <output>{@edge}</output>
  </label>
}

pub view Chores(on.chore: Chore, on.new_pan) {
  <div class="row chores">
    <button class="small" on.click={on.chore(:rinse)}>"Rinse out dye"</button>
    <button class="small" on.click={on.chore(:wipe_tracks)}>"Wipe tracks"</button>
    <button class="small" on.click={on.new_pan()}>"New pan"</button>
  </div>
}

fn spin_text(spin: F32) -> Text {
  if spin == 0 { return "stopped" }
  "{spin.abs().to_fixed(1)} rpm {if spin > 0 { "counterclockwise" } else { "clockwise" }}"
}
