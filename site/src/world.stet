// The whole experiment: the pan on its turntable, and all that's drawn of it.
import browser
import graphics { Frame, Texture }
import shading { Rgb, Vec2, vec2 }
import ./apparatus
import ./badges { Badges }
import ./circling { Turning }
import ./clock { steps_per_tick, tick_seconds, ticks_per_second }
import ./dye { Dye, Dyes }
import ./eddies { Eddies, are_circled }
import ./grains
import ./grid
import ./handling { dye_fits, heat_fits, margin_of, use_tool, use_tool_along }
import ./heatmeter { HeatMeter }
import ./ice
import ./markers
import ./pan { Dials, Pan, run_for_a_tick }
import ./pointer { Pointer }
import ./profile { Jet, Profile }
import ./relief
import ./settings { Chore, Settings, Tool }
import ./specks { Specks }
import ./stroke { Stroke }
import ./surface { Palette }
import ./survey { Survey, Tally }
import ./textures { Textures }
import ./tracks { Tracks }
import ./turntable { Turntable, View }
import ./waves

// `steady_ticks` counts those of weather since the pan appeared or a dial last changed.
pub type World {
  pan: Pan,
  turntable: Turntable,
  textures: Textures,
  specks: Specks,
  dyes: Dyes,
  eddies: Eddies,
  badges: Badges,
  tracks: Tracks,
  meter: HeatMeter,
  steady_ticks: Size = 0,
}
  // However the water has just been moved, the eddies have been checked against it since.
  claim @eddies.are_checked_against(@pan.upper)
  // Only a chore removes a track.
  claim every method except [do_chore] { @tracks.keeps(old @tracks) }
  // Only New pan pours the water afresh.
  claim every method except [do_chore] {
    @pan.water.poured == old @pan.water.poured
      and @pan.water.ledger.at_start == old @pan.water.ledger.at_start
      and @pan.water.rings.at_start == old @pan.water.rings.at_start
  }

pub fn World.new(dials: Dials) -> World {
  claim result.is_just_poured() and result.has_full_badges()

  pan = Pan.under_way(dials)
  survey = pan.survey()
  textures = Textures(survey)
  eddies = Eddies.found_in(survey)
  World {
    meter: HeatMeter(pan.carried_into_rings()),
    pan,
    turntable: Turntable(dials.spin),
    specks: Specks(),
    badges: Badges.full_sized_for(eddies.all()),
    eddies,
    tracks: Tracks(),
    dyes: Dyes.with_ribbons(textures),
    textures,
  }
}

pub spec fn World.is_just_poured(self) -> Bool {
  @steady_ticks == 0 and @meter.ticks == 0 and @meter.totals == [@pan.water.rings.carried_in]
}

pub spec fn World.has_full_badges(self) -> Bool { @badges.are_full_sized(@eddies.all()) }

// ## A tick
// The spec functions here are opaque, so that `tick` takes its halves at their word. Otherwise the
// prover runs out of memory.

// Moves the world on by `tick_seconds`.
pub fn World.tick(edit self, settings: Settings, edit pointer: Pointer) {
  claim @has_only_work_of(settings.tool, old self)
  claim if settings.is_paused {
    @has_kept_still(settings.tool, old self) and @has_full_badges()
  } else {
    @is_timed_a_tick_after(old self)
  }

  claim before Pan.step(_, dials) { identical(dials.heater, settings.dials.heater) }
  claim Dyes.drift.calls.size == if settings.is_paused { 0 } else { 1 }

  // A tool that's chosen does nothing until the pointer comes down.
  claim if (old pointer).is_idle() {
    use_tool never called and @pan.water.ledger.pointer == old @pan.water.ledger.pointer
  }

  strokes = pointer.take_strokes(@turntable, margin_of(settings.tool))
  if settings.is_paused { @keep_still(settings.tool, strokes) } else { @run(settings, strokes) }
}

// No other tool's mark has been left on the heat or the dye.
spec fn World.has_only_work_of(self, tool: Tool, earlier: World) -> Bool {
  opaque

  heat_fits(tool, earlier.pan.water.ledger, @pan.water.ledger)
    and dye_fits(tool, earlier.dyes, @dyes)
}

// A tick of weather.
fn World.run(edit self, settings: Settings, strokes: [Stroke]) {
  claim @has_only_work_of(settings.tool, old self) and @is_timed_a_tick_after(old self)

  use_tool_along(settings.tool, strokes, edit @pan, edit @dyes)
  @turntable.turn(tick_seconds, settings.dials.spin, settings.viewpoint)
  run_for_a_tick(edit @pan, Dials { ..settings.dials, spin: @turntable.spin })
  @meter.tick(@pan.carried_into_rings())
  @steady_ticks += 1

  @eddies.tick(observe(@pan, edit @textures))
  @lay_tracks()
  @dyes.drift(@textures, steps_per_tick)
  @specks.drift(@textures, steps_per_tick)
}

fn World.lay_tracks(edit self) {
  claim before Tracks.extend(_, followed) { are_circled(followed, old @pan.upper) }

  @tracks.extend(@eddies.all())
}

// Both timers have counted the tick, and the meter reads the rings' accounts as each second ends.
spec fn World.is_timed_a_tick_after(self, earlier: World) -> Bool {
  opaque

  @steady_ticks == earlier.steady_ticks + 1
    and @meter.ticks == earlier.meter.ticks + 1
    and (@meter.ticks % 60 != 0 or @meter.totals.last() == @pan.water.rings.carried_in)
}

// A tick of a paused pan, in which only the tools work.
fn World.keep_still(edit self, tool: Tool, strokes: [Stroke]) {
  claim @has_only_work_of(tool, old self) and @has_kept_still(tool, old self) and @has_full_badges()

  if not strokes.is_empty() {
    earlier = @eddies.all()
    use_tool_along(tool, strokes, edit @pan, edit @dyes)
    @eddies.recheck(observe(@pan, edit @textures))
    @tracks.end_moved_lines(earlier, @eddies.all())
  }

  @badges = Badges.full_sized_for(@eddies.all())
}

// Nothing has been timed, no track laid and no eddy aged. Only Warm or Chill has changed the water,
// and only Stir the eddies, by changing the current.
spec fn World.has_kept_still(self, tool: Tool, earlier: World) -> Bool {
  opaque

  is_stirred = tool == :stir and not identical(@pan.upper, earlier.pan.upper)
  @steady_ticks == earlier.steady_ticks
    and @meter.ticks == earlier.meter.ticks
    and @tracks.looks_same_as(earlier.tracks)
    and @eddies.are_no_older_than(earlier.eddies)
    and (tool is :warm | :chill or @pan.water == earlier.pan.water)
    and (is_stirred or identical(@eddies, earlier.eddies))
}

// Surveys a pan that has changed, and brings what's drawn of its water up to date.
fn observe(pan: Pan, edit textures: Textures) -> Survey {
  claim identical(result.upper, pan.upper)

  survey = pan.survey()
  textures.update(survey)
  survey
}

// ## Between ticks

pub fn World.do_chore(edit self, chore: Chore, dials: Dials) {
  claim chore == :new_pan or @pan.water == old @pan.water
  claim chore is :new_pan | :rinse or identical(@dyes, old @dyes)
  claim chore is :new_pan | :wipe_tracks or identical(@tracks, old @tracks)
  claim if chore == :new_pan {
    @is_just_poured()
  } else {
    identical(@meter, old @meter) and @steady_ticks == old @steady_ticks
  }

  match chore {
    :rinse => @dyes.rinse()
    :wipe_tracks => @tracks = Tracks()
    :new_pan => self = World(dials)
  }
}

pub fn World.note_dial_change(edit self) {
  claim @steady_ticks == 0 and @has_weather_of(old self)

  @steady_ticks = 0
}

// Whether nothing differs but the time since a dial changed.
pub spec fn World.has_weather_of(self, earlier: World) -> Bool {
  identical(self, World { ..earlier, steady_ticks: @steady_ticks })
}

// Makes afresh all that was on a GPU that's been lost. That had the only record of where each grain
// of dye was, so they go back in their bottles.
pub fn World.move_to_new_gpu(edit self) {
  claim identical(@pan, old @pan) and identical(@eddies, old @eddies)
  claim identical(@meter, old @meter) and @steady_ticks == old @steady_ticks
  claim identical(@tracks.pieces, old @tracks.pieces)
  claim @tracks.map.counts == old @tracks.map.counts

  @textures = Textures(@pan.survey())
  @specks = Specks()
  @dyes = Dyes()
  @tracks.move_to_new_gpu()
}

// ## What the page shows

// The numbers that the page shows. `turnings` has the direction of each eddy that's being tracked.
// `tally` and `meter` can be read for any edge of the cap.
pub data Readings {
  tally: Tally,
  turnings: List<Turning>,
  grains_in_water: Int,
  in_bottles: List<Size>,
  profile: Profile,
  jet: Jet?,
  waves: Int?,
  meter: HeatMeter,
  has_ridge: Bool,
  steady_seconds: Int,
}

pub fn Readings.eddy_count(self, turning: Turning) -> Int {
  @turnings.count(other => other == turning)
}

pub fn World.readings(self) -> Readings {
  claim result.tally == @pan.tally() and result.meter == @meter
  claim result.turnings == @eddies.all().map(eddy => eddy.turning)
  claim result.grains_in_water + result.in_bottles.sum() == Dye.all.size * grains.bottleful
  claim result.steady_seconds == @steady_ticks / 60

  survey = @pan.survey()
  profile = Profile(survey)
  Readings {
    tally: @pan.tally(),
    turnings: @eddies.all().map(eddy => eddy.turning),
    grains_in_water: @dyes.in_water(),
    in_bottles: @dyes.in_bottles(),
    jet: profile.jet(@turntable.spin),
    profile,
    waves: waves.strongest(waves.amplitudes(survey)),
    meter: @meter,
    has_ridge: @pan.has_ridge(),
    steady_seconds: @steady_ticks / ticks_per_second,
  }
}

pub fn World.draw(self, canvas: HTMLCanvasElement, settings: Settings) {
  claim before markers.draw(_, marked, sizes) {
    are_circled(marked, @pan.upper) and sizes == @badges
  }

  var frame = Frame.new(canvas)
  stains = @dyes.stains(edit frame)
  view = @turntable.view(vec2(F32(frame.width), F32(frame.height)))
  (latest, palette, heater) = (@textures, Palette(settings.mapping), settings.dials.heater)
  frame.render_to_screen(apparatus.darkness, (edit pass) => {
    pass.camera = view.camera
    pass.fill(pixel => {
      point = pixel.position_2d()
      water = water_at(latest, palette, stains, view.to_pan(point), view)
      apparatus.surround(water, point, view, heater)
    })

    if settings.shows_streaks { @specks.draw(edit pass, @textures, view) }
    if settings.shows_tracks {
      @tracks.draw(edit pass, view, settings.mapping.track_opacity)
    }

    if settings.shows_eddies { markers.draw(edit pass, @eddies.all(), @badges, view) }
  })
}

fn water_at(latest: Textures, palette: Palette, stains: Texture, place: Vec2, view: View) -> Rgb {
  if place.length() > grid.pan_radius { return apparatus.darkness }
  clear = relief.show_through(palette.color_at(latest, place, view.pixel), latest, place, view)
  ice.cover(dye.stain(clear, stains, place), place, view)
}
