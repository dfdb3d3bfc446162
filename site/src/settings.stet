// All that a person can choose on the page.
import ./dye { Dye }
import ./pan { Dials }
import ./surface { Mapping }
import ./turntable { Viewpoint }

pub type Tool = drip(Dye) | stir | warm | chill | ridge | flatten

// Something to be done once, which waits for the next frame.
pub type Chore = rinse | wipe_tracks | new_pan

pub data Settings {
  tool: Tool = :drip(:lime),
  dials: Dials = Dials {},
  viewpoint: Viewpoint = :riding,
  mapping: Mapping = :heat,
  is_paused: Bool = false,
  shows_streaks: Bool = true,
  shows_eddies: Bool = true,
  shows_tracks: Bool = true,
}
