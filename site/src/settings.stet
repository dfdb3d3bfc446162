// All that a person can choose on the page.
import ./pan { Dials }
import ./turntable { Viewpoint }

pub data Settings {
  dials: Dials = Dials {},
  viewpoint: Viewpoint = :riding,
  is_paused: Bool = false,
  shows_streaks: Bool = true,
}
