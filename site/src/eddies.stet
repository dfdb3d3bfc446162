// The search for eddies, which follows each one from tick to tick. It only proposes them, and
// circling.stet decides.
import shading { Vec2, vec2 }
import ./circling { Flow, Sighting, Turning, Watch, ring_radius }
import ./current { Current }
import ./grid { Cell, cell_count, inner_end, inner_start, side }
import ./survey { Survey }

// A new eddy has to be this fast, which is well over what keeps an old one going. Otherwise a weak
// one would flicker in and out.
const speed_at_birth: F32 = 0.024

// Searching the whole pan is slow, so it's done once in so many looks.
const looks_per_search = 10

// Two eddies that come this close have merged.
const least_gap: F32 = 7

// `place` is the eddy's center, between cells. `speed` is that of the water around it, `age` is in
// ticks, and it's a low if the surface dips there.
pub data Life { place: Vec2, speed: F32, is_low: Bool, age: Int }

pub data Eddy { id: Int, turning: Turning, life: Life }

pub type Eddies {
  watch: Watch? = none,
  lives: Map<Int, Life> = Map(),
  next_id: Int = 0,
  looks: Int = 0,
}

pub fn Eddies.new() -> Eddies { Eddies {} }

// From the oldest to the youngest.
pub fn Eddies.all(self) -> List<Eddy> {
  watch = @watch else return []
  watch.tracked.map(seen => Eddy { id: seen.id, turning: seen.turning, life: @lives[seen.id] })
}

pub fn Eddies.look(edit self, survey: Survey) {
  flow = in_whole_numbers(survey.upper)
  var proposed = List<Sighting>()
  if @watch is some(watch) {
    for seen in watch.tracked {
      center = follow(flow, seen) else continue
      if has_room(proposed, center) { proposed.push(Sighting { ..seen, center }) }
    }
  }

  if @looks % looks_per_search == 0 { @search(flow, survey.upper, edit proposed) }
  @looks += 1
  @lives = Map.of(proposed, seen => (seen.id, life_of(seen, survey, @lives.get(seen.id))))
  @watch = Watch(flow, proposed)
}

fn in_whole_numbers(surface: Current) -> Flow {
  var right = List.filled(cell_count, i16(0)), down = List.filled(cell_count, i16(0))
  for cell in inner_start..inner_end {
    velocity = surface.at(cell) * 10_000
    right[cell] = i16(velocity.x.to_int_clamped(-10_000, 10_000))
    down[cell] = i16(velocity.y.to_int_clamped(-10_000, 10_000))
  }

  Flow { right, down }
}

// The calmest cell near an eddy's last center that water still circles in the same direction.
fn follow(flow: Flow, seen: Sighting) -> Cell? {
  nearby = List.filled_by(25, k => seen.center + (k / 5 - 2) * side + k % 5 - 2).filter_map(Cell.of)
  nearby.filter(cell => flow.circles(cell, seen.turning)).min_by(cell => unrest(flow, cell))
}

fn Eddies.search(edit self, flow: Flow, surface: Current, edit proposed: List<Sighting>) {
  for center in inner_start..inner_end {
    if not is_calmest(flow, center) { continue }
    turning = Turning.all.first_where(way => flow.circles(center, way)) else continue
    if speed_around(surface, center) < speed_at_birth or not has_room(proposed, center) { continue }
    proposed.push(Sighting { id: @next_id, center, turning })
    @next_id += 1
  }
}

fn is_calmest(flow: Flow, cell: Cell) -> Bool {
  grid.is_wet(cell)
    and [-side, -1, 1, side].all(step => unrest(flow, cell) <= unrest(flow, cell + step))
}

fn unrest(flow: Flow, cell: Cell) -> Int {
  Int(flow.right[cell]).pow(2) + Int(flow.down[cell]).pow(2)
}

fn has_room(others: [Sighting], center: Cell) -> Bool {
  others.all(other => (grid.place_of(other.center) - grid.place_of(center)).length() > least_gap)
}

// The cells at the top, the sides and the bottom of the ring around a center.
fn compass_points(center: Cell) -> List<Cell> {
  [-side, -1, 1, side].map(step => Cell(center + step * ring_radius))
}

fn speed_around(surface: Current, center: Cell) -> F32 {
  compass_points(center).sum(cell => surface.at(cell).length()) / 4
}

fn life_of(seen: Sighting, survey: Survey, before: Life?) -> Life {
  place = still_point(survey.upper, seen.center)
  around = compass_points(seen.center).sum(cell => survey.level(cell)) / 4
  Life {
    // Waves on the surface jostle the center, so its path is smoothed.
    place: (before?.place else place).mix(place, 0.15),
    speed: speed_around(survey.upper, seen.center),
    is_low: survey.level(seen.center) < around,
    age: (before?.age else 0) + 1,
  }
}

// Where the velocity is zero, if it changes as evenly near a cell as it does across it.
fn still_point(surface: Current, cell: Cell) -> Vec2 {
  per_column = (surface.at(cell + 1) - surface.at(cell - 1)) / 2
  per_row = (surface.at(cell + side) - surface.at(cell - side)) / 2
  velocity = surface.at(cell)
  offset =
    vec2(per_row.cross(velocity), velocity.cross(per_column)) / max(per_column.cross(per_row), 1e-9)
  grid.place_of(cell) + offset.max(vec2(-1, -1)).min(vec2(1, 1))
}
