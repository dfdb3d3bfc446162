// The whole experiment: the pan on its turntable, and all that's drawn of it.
import browser
import graphics { Frame, Texture }
import shading { Rgb, Vec2, vec2 }
import ./apparatus
import ./badges { Badges }
import ./chart { Chart }
import ./circling { Turning }
import ./dye { Dye, Dyes }
import ./eddies { Eddies, are_circled }
import ./grains
import ./grid
import ./heatmeter { HeatMeter, ticks_per_second }
import ./ice
import ./markers
import ./pan { Dials, Pan }
import ./pointer { Pointer, Stroke }
import ./profile { Jet, Profile }
import ./relief
import ./ridges
import ./settings { Chore, Settings, Tool }
import ./specks { Specks }
import ./surface { Palette }
import ./survey { Tally }
import ./tracks { Tracks }
import ./turntable { Turntable, View }
import ./waves

pub const tick_seconds = 1.0 / ticks_per_second
pub const steps_per_tick = 3

// `steady_ticks` counts those of weather since the pan appeared or a dial last changed.
pub type World {
  pan: Pan,
  turntable: Turntable,
  chart: Chart,
  specks: Specks,
  dyes: Dyes,
  eddies: Eddies,
  badges: Badges,
  tracks: Tracks,
  meter: HeatMeter,
  steady_ticks: Size = 0,
}
  // However the water has just been moved, the eddies have been checked against it since.
  claim @eddies.are_checked_against(@pan.upper)
  // Only a chore removes a track.
  claim every method except [do_chore] { @tracks.keeps(old @tracks) }
  // Only the chore of refilling pours the water afresh.
  claim every method except [do_chore] {
    @pan.water.poured == old @pan.water.poured
      and @pan.water.ledger.at_start == old @pan.water.ledger.at_start
      and @pan.water.rings.at_start == old @pan.water.rings.at_start
  }

pub fn World.new(dials: Dials) -> World {
  claim result.is_just_poured() and result.has_full_badges()

  pan = Pan.under_way(dials)
  survey = pan.survey()
  chart = Chart(survey)
  eddies = Eddies.found_in(survey)
  World {
    meter: HeatMeter(pan.carried_into_rings()),
    pan,
    turntable: Turntable(dials.spin),
    specks: Specks(),
    badges: Badges.full_sized_for(eddies.all()),
    eddies,
    tracks: Tracks(),
    dyes: Dyes.with_ribbons(chart),
    chart,
  }
}

pub spec fn World.is_just_poured(self) -> Bool {
  @steady_ticks == 0 and @meter.ticks == 0 and @meter.totals == [@pan.water.rings.carried_in]
}

pub spec fn World.has_full_badges(self) -> Bool { @badges.are_full_sized(@eddies.all()) }

// Moves the world on by `tick_seconds`.
pub fn World.tick(edit self, settings: Settings, edit pointer: Pointer) {
  claim before Pan.step(_, dials) { identical(dials.heater, settings.dials.heater) }
  claim Dyes.drift.calls.size == if settings.is_paused { 0 } else { 1 }

  // Dye is added only by the tool for that dye, and none leaves the water.
  claim every dye: Dye {
    added = @dyes.bottles[Int(dye)].in_water - (old @dyes.bottles)[Int(dye)].in_water
    added == 0 or (added > 0 and settings.tool == :drip(dye))
  }

  // The pointer adds heat only with Warm, and takes it only with Chill.
  claim settings.tool == :warm or @pan.water.ledger.pointer <= old @pan.water.ledger.pointer
  claim settings.tool == :chill or @pan.water.ledger.pointer >= old @pan.water.ledger.pointer

  // A tool that's chosen does nothing until the pointer comes down.
  claim if (old pointer).is_idle() {
    use_tool never called and @pan.water.ledger.pointer == old @pan.water.ledger.pointer
  }

  // In a paused pan, only warming or chilling changes the water.
  claim if settings.is_paused and settings.tool is not :warm | :chill {
    @pan.water == old @pan.water
  }

  // While paused, no track is laid, no eddy ages, and the eddies change only if the current does.
  claim if settings.is_paused {
    @tracks.looks_same_as(old @tracks) and @eddies.are_no_older_than(old @eddies)
  }

  claim if settings.is_paused
      and (settings.tool != :stir or identical(@pan.upper, old @pan.upper)) {
    identical(@eddies, old @eddies)
  }

  // A badge can't grow while paused, so none is left small.
  claim if settings.is_paused { @has_full_badges() }

  // Only ticks of weather are timed, and the meter reads the rings' accounts as each second ends.
  claim @steady_ticks == old @steady_ticks + (if settings.is_paused { 0 } else { 1 })
  claim @meter.ticks == old @meter.ticks + (if settings.is_paused { 0 } else { 1 })
  claim if not settings.is_paused and @meter.ticks % 60 == 0 {
    @meter.totals.last() == @pan.water.rings.carried_in
  }

  // A hand that follows a ridge along the wall may stray out of the water.
  margin: F32 = if settings.tool == :flatten { ridges.leeway } else { 0 }
  strokes = pointer.take_strokes(@turntable, margin)
  for stroke in strokes {
    invariant settings.tool == :stir or identical(@pan.upper, old @pan.upper)

    use_tool(settings.tool, stroke, edit @pan, edit @dyes)
  }

  if settings.is_paused {
    if not strokes.is_empty() {
      observe_paused(@pan, edit @chart, edit @eddies, edit @tracks)
    }

    @badges = Badges.full_sized_for(@eddies.all())
    return
  }

  @turntable.turn(tick_seconds, settings.dials.spin, settings.viewpoint)
  dials = Dials { ..settings.dials, spin: @turntable.spin }
  for _ in 0..steps_per_tick { @pan.step(dials) }
  @meter.tick(@pan.carried_into_rings())
  @steady_ticks += 1
  observe(@pan, edit @chart, edit @eddies, edit @tracks)
  @dyes.drift(@chart, steps_per_tick)
  @specks.drift(@chart, steps_per_tick)
}

fn observe(pan: Pan, edit chart: Chart, edit eddies: Eddies, edit tracks: Tracks) {
  claim before Tracks.extend(_, followed) { are_circled(followed, pan.upper) }

  survey = pan.survey()
  chart.update(survey)
  eddies.tick(survey)
  tracks.extend(eddies.all())
}

fn observe_paused(pan: Pan, edit chart: Chart, edit eddies: Eddies, edit tracks: Tracks) {
  claim tracks.looks_same_as(old tracks)
  claim eddies.are_checked_against(pan.upper) and eddies.are_no_older_than(old eddies)
  claim if (old eddies).are_checked_against(pan.upper) { identical(eddies, old eddies) }

  (survey, earlier) = (pan.survey(), eddies.all())
  chart.update(survey)
  eddies.recheck(survey)
  tracks.end_moved_lines(earlier, eddies.all())
}

fn use_tool(tool: Tool, stroke: Stroke, edit pan: Pan, edit dyes: Dyes) {
  claim tool == :stir or identical(pan.upper, old pan.upper)

  // Only Warm adds heat to any cell, and only Chill takes it from one.
  claim every cell in 0..grid.cell_count {
    gained = pan.water.warm[cell] - (old pan.water.warm)[cell]
    (tool == :warm or gained <= 0) and (tool == :chill or gained >= 0)
  }

  match tool {
    :drip(color) => dyes.pour(color, stroke)
    :stir => pan.stir(stroke)
    :warm => pan.touch(stroke.to, :warm)
    :chill => pan.touch(stroke.to, :chill)
    :ridge => pan.raise_ridge(stroke)
    :flatten => pan.flatten_ridge(stroke)
  }
}

pub fn World.do_chore(edit self, chore: Chore, dials: Dials) {
  claim chore == :refill or @pan.water == old @pan.water
  claim chore is :refill | :rinse or identical(@dyes, old @dyes)
  claim chore is :refill | :wipe_tracks or identical(@tracks, old @tracks)
  claim if chore == :refill {
    @is_just_poured()
  } else {
    identical(@meter, old @meter) and @steady_ticks == old @steady_ticks
  }

  match chore {
    :rinse => @dyes.rinse()
    :wipe_tracks => @tracks = Tracks()
    :refill => self = World(dials)
  }
}

pub fn World.note_dial_change(edit self) {
  claim @steady_ticks == 0 and @has_weather_of(old self)

  @steady_ticks = 0
}

// Whether nothing differs but the time since a dial changed.
pub spec fn World.has_weather_of(self, earlier: World) -> Bool {
  identical(self, World { ..earlier, steady_ticks: @steady_ticks })
}

// Makes afresh all that was on a GPU that's been lost. That had the only record of where each grain
// of dye was, so they go back in their bottles.
pub fn World.move_to_new_gpu(edit self) {
  claim identical(@pan, old @pan) and identical(@eddies, old @eddies)
  claim identical(@meter, old @meter) and @steady_ticks == old @steady_ticks
  claim identical(@tracks.pieces, old @tracks.pieces)
  claim @tracks.map.counts == old @tracks.map.counts

  @chart = Chart(@pan.survey())
  @specks = Specks()
  @dyes = Dyes()
  @tracks.move_to_new_gpu()
}

// The numbers that the page shows. `turnings` has the direction of each eddy that's being tracked.
// `tally` and `meter` can be read for any edge of the cap.
pub data Readings {
  tally: Tally,
  turnings: List<Turning>,
  grains_in_water: Int,
  in_bottles: List<Size>,
  profile: Profile,
  jet: Jet?,
  waves: Int?,
  meter: HeatMeter,
  has_ridge: Bool,
  steady_seconds: Int,
}

pub fn World.readings(self) -> Readings {
  claim result.tally == @pan.tally() and result.meter == @meter
  claim result.turnings == @eddies.all().map(eddy => eddy.turning)
  claim result.grains_in_water + result.in_bottles.sum() == Dye.all.size * grains.bottleful
  claim result.steady_seconds == @steady_ticks / 60

  survey = @pan.survey()
  profile = Profile(survey, steps_per_tick * ticks_per_second)
  Readings {
    tally: @pan.tally(),
    turnings: @eddies.all().map(eddy => eddy.turning),
    grains_in_water: @dyes.in_water(),
    in_bottles: @dyes.in_bottles(),
    jet: profile.jet(@turntable.spin),
    profile,
    waves: waves.strongest(waves.amplitudes(survey)),
    meter: @meter,
    has_ridge: @pan.has_ridge(),
    steady_seconds: @steady_ticks / ticks_per_second,
  }
}

pub fn World.draw(self, canvas: HTMLCanvasElement, settings: Settings) {
  claim before markers.draw(_, marked, sizes) {
    are_circled(marked, @pan.upper) and sizes == @badges
  }

  var frame = Frame.new(canvas)
  stains = @dyes.stains(edit frame)
  view = @turntable.view(vec2(F32(frame.width), F32(frame.height)))
  (latest, palette, heater) = (@chart, Palette(settings.mapping), settings.dials.heater)
  frame.render_to_screen(apparatus.darkness, (edit pass) => {
    pass.camera = view.camera
    pass.fill(pixel => {
      point = pixel.position_2d()
      water = water_at(latest, palette, stains, view.to_pan(point), view)
      apparatus.surround(water, point, view, heater)
    })

    if settings.shows_streaks { @specks.draw(edit pass, @chart, view) }
    if settings.shows_tracks {
      @tracks.draw(edit pass, view, settings.mapping.track_opacity)
    }

    if settings.shows_eddies { markers.draw(edit pass, @eddies.all(), @badges, view) }
  })
}

fn water_at(latest: Chart, palette: Palette, stains: Texture, place: Vec2, view: View) -> Rgb {
  if place.length() > grid.pan_radius { return apparatus.darkness }
  clear = relief.show_through(palette.color_at(latest, place, view.pixel), latest, place, view)
  ice.cover(dye.stain(clear, stains, place), place, view)
}
