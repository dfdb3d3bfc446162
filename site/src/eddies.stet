// The search for eddies, which follows each one from tick to tick. It only proposes them, and
// circling.stet decides.
import shading { Vec2, vec2 }
import ./circling { Flow, Sighting, Turning, Watch, ring_radius }
import ./current { Current }
import ./grid { Cell, inner_end, inner_start, side }
import ./spot { Spot }
import ./survey { Survey }

// A new eddy has to be this fast, which is well over what keeps an old one going. Otherwise a weak
// one would flicker in and out.
const speed_at_birth: F32 = 0.024

// Searching the whole pan is slow, so it's done once in so many looks.
const looks_per_search = 10

// Two eddies that come this close have merged.
const least_gap: F32 = 7

// `eye` is the calmest cell in the eddy, which the search follows. `speed` is that of the water
// around it, `age` is in ticks, and it's a low if the surface dips there.
pub data Life { eye: Cell, speed: F32, is_low: Bool, age: Int }

// An eddy has no place but the center that water was seen to circle.
pub data Eddy { id: Int, center: Spot, turning: Turning, life: Life }

pub fn Eddy.place(self) -> Vec2 { @center.place() }

// An eddy that the search has found, and where it was drawn after the last look. If it's
// undisturbed, the flow around it hasn't changed since, and it stays just as it was.
data Find {
  id: Int,
  eye: Cell,
  turning: Turning,
  last_center: Spot? = none,
  is_undisturbed: Bool = false,
}

pub type Eddies {
  watch: Watch? = none,
  lives: Map<Int, Life> = Map(),
  next_id: Int = 0,
  looks: Int = 0,
}
  claim every seen in (@watch?.tracked else []) { @lives.has(seen.id) }

pub fn Eddies.new() -> Eddies { Eddies {} }

// Whether this is the current that the eddies were last checked against.
pub spec fn Eddies.are_checked_against(self, surface: Current) -> Bool {
  watch = @watch else return false
  watch.flow == Flow(surface)
}

pub spec fn Eddies.are_no_older_than(self, earlier: Eddies) -> Bool {
  every id, life in @lives { life.age == (earlier.lives.get(id)?.age else 0) }
}

pub spec fn are_circled(eddies: [Eddy], surface: Current) -> Bool {
  every eddy in eddies { Flow(surface).circles(eddy.center, eddy.turning) }
}

// From the oldest to the youngest.
pub fn Eddies.all(self) -> List<Eddy> {
  claim never panics
  claim result.map(eddy => Sighting { id: eddy.id, center: eddy.center, turning: eddy.turning })
    == (@watch?.tracked else [])

  watch = @watch else return []
  watch.tracked.map(seen => Eddy {
    id: seen.id,
    center: seen.center,
    turning: seen.turning,
    life: @lives[seen.id],
  })
}

// A look comes a tick after the last one, unless the pan is paused. Then no eddy ages, and one is
// found, moved or lost only where the flow has changed.
pub fn Eddies.look(edit self, survey: Survey, is_paused: Bool = false) {
  claim @are_checked_against(survey.upper)
  claim if is_paused { @are_no_older_than(old self) }
  claim if is_paused and (old self).are_checked_against(survey.upper) { identical(self, old self) }

  flow = Flow(survey.upper)
  last_flow = if is_paused { @watch?.flow } else { none }
  if last_flow == flow { return }

  var found = List<Find>()
  for eddy in @all() {
    is_undisturbed =
      not [eddy.life.eye, eddy.center.cell()].any(cell => differs_near(cell, flow, last_flow))
    eye = (if is_undisturbed { some(eddy.life.eye) } else { follow(flow, eddy) }) else continue
    if has_room(found, eye) {
      found.push(Find {
        id: eddy.id,
        eye,
        turning: eddy.turning,
        last_center: eddy.center,
        is_undisturbed,
      })
    }
  }

  if is_paused or @looks % looks_per_search == 0 {
    @search(flow, last_flow, survey.upper, edit found)
  }

  if not is_paused { @looks += 1 }
  @lives = Map.of(found, find => (find.id, life_of(find, survey, @lives.get(find.id), is_paused)))
  proposed = found.map(find => Sighting {
    id: find.id,
    center: center_of(find, flow, survey.upper),
    turning: find.turning,
  })

  @watch = Watch(flow, proposed)
}

// Whether the flow has changed anywhere that a ring around this cell could touch. With no flow to
// compare it to, all of it counts as changed.
fn differs_near(center: Cell, flow: Flow, last_flow: Flow?) -> Bool {
  last = last_flow else return true
  square_around(center, ring_radius + 1)
    .any(cell => flow.right[cell] != last.right[cell] or flow.down[cell] != last.down[cell])
}

fn square_around(center: Cell, reach: u8) -> List<Cell> {
  width = 2 * Int(reach) + 1
  List
    .filled_by(width * width, k => center + (k / width - reach) * side + k % width - reach)
    .filter_map(Cell.of)
}

// The calmest cell near an eddy's last eye that water still circles in the same direction.
fn follow(flow: Flow, eddy: Eddy) -> Cell? {
  square_around(eddy.life.eye, 2)
    .sorted_by(cell => unrest(flow, cell))
    .first_where(cell => flow.circles(Spot.at_cell(cell), eddy.turning))
}

fn Eddies.search(
  edit self,
  flow: Flow,
  last_flow: Flow?,
  surface: Current,
  edit found: List<Find>,
) {
  for eye in inner_start..inner_end {
    if not is_calmest(flow, eye) { continue }
    turning = Turning.all.first_where(way => flow.circles(Spot.at_cell(eye), way)) else continue
    if speed_around(surface, eye) < speed_at_birth or not has_room(found, eye) { continue }
    if not differs_near(eye, flow, last_flow) { continue }
    found.push(Find { id: @next_id, eye, turning })
    @next_id += 1
  }
}

fn is_calmest(flow: Flow, cell: Cell) -> Bool {
  grid.is_wet(cell)
    and [-side, -1, 1, side].all(step => unrest(flow, cell) <= unrest(flow, cell + step))
}

fn unrest(flow: Flow, cell: Cell) -> Int {
  Int(flow.right[cell]).pow(2) + Int(flow.down[cell]).pow(2)
}

fn has_room(others: [Find], eye: Cell) -> Bool {
  others.all(other => (grid.place_of(other.eye) - grid.place_of(eye)).length() > least_gap)
}

// The cells at the top, the sides and the bottom of the ring around a center.
fn compass_points(center: Cell) -> List<Cell> {
  [-side, -1, 1, side].map(step => Cell(center + step * ring_radius))
}

fn speed_around(surface: Current, center: Cell) -> F32 {
  compass_points(center).sum(cell => surface.at(cell).length()) / 4
}

fn life_of(find: Find, survey: Survey, before: Life?, is_paused: Bool) -> Life {
  if find.is_undisturbed and before is some(life) { return life }

  eye = find.eye
  around = compass_points(eye).sum(cell => survey.level(cell)) / 4
  Life {
    eye,
    speed: speed_around(survey.upper, eye),
    is_low: survey.level(eye) < around,
    age: (before?.age else 0) + (if is_paused { 0 } else { 1 }),
  }
}

// Waves on the surface jostle the center, so its path is smoothed. If that would leave it where
// water doesn't circle, it's drawn toward the eye, which water does circle, until it's near enough.
fn center_of(find: Find, flow: Flow, surface: Current) -> Spot {
  claim if flow.circles(Spot.at_cell(find.eye), find.turning) { flow.circles(result, find.turning) }

  if find.is_undisturbed and find.last_center is some(last) and flow.circles(last, find.turning) {
    return last
  }

  still = still_point(surface, find.eye)
  smoothed = (find.last_center?.place() else still).mix(still, 0.15)
  for eighths in 0..8 {
    center = Spot(smoothed.mix(grid.place_of(find.eye), F32(eighths) / 8))
    if flow.circles(center, find.turning) { return center }
  }

  Spot.at_cell(find.eye)
}

// Where the velocity is zero, if it changes as evenly near a cell as it does across it.
fn still_point(surface: Current, cell: Cell) -> Vec2 {
  per_column = (surface.at(cell + 1) - surface.at(cell - 1)) / 2
  per_row = (surface.at(cell + side) - surface.at(cell - side)) / 2
  velocity = surface.at(cell)
  offset =
    vec2(per_row.cross(velocity), velocity.cross(per_column)) / max(per_column.cross(per_row), 1e-9)
  grid.place_of(cell) + offset.max(vec2(-1, -1)).min(vec2(1, 1))
}
