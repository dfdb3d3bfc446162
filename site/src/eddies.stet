// The search for eddies, which follows each one from tick to tick. It only proposes them, and
// circling.stet decides.
import shading { Vec2, vec2 }
import ./circling { Flow, Sighting, Turning, Watch, ring_radius }
import ./clock { ticks_per_second }
import ./current { Current }
import ./grid { Cell, inner_end, inner_start, side }
import ./spot { Spot }
import ./survey { Survey }

// A new eddy has to be this fast, which is well over what keeps an old one going. Otherwise a weak
// one would flicker in and out.
const speed_at_birth: F32 = 0.024

// Searching the whole pan is slow, so a running one is searched once in so many ticks.
const ticks_per_search = 10

// Two eddies that come this close have merged.
const least_gap: F32 = 7

// `eye` is the calmest cell in the eddy, which the search follows. `speed` is that of the water
// around it, `age` is in ticks, and it's a low if the surface dips there.
pub data Life { eye: Cell, speed: F32, is_low: Bool, age: Int }

// An eddy has no place but the center that water was seen to circle.
pub data Eddy { id: Int, center: Spot, turning: Turning, life: Life }

pub fn Eddy.place(self) -> Vec2 { @center.place() }

pub fn Eddy.seconds_old(self) -> F32 { F32(@life.age) / ticks_per_second }

// An eddy that the search has found, and where it was drawn after the last look. If it's
// undisturbed, the flow around it hasn't changed since, and it stays just as it was.
data Find {
  id: Int,
  eye: Cell,
  turning: Turning,
  last_center: Spot? = none,
  is_undisturbed: Bool = false,
}

// Where the flow has changed since the last look. A tick of weather changes it everywhere.
type Change = everywhere | where_unlike(Flow)

pub type Eddies { watch: Watch, lives: Map<Int, Life> = Map(), next_id: Int = 0, ticks: Int = 0 }
  claim every seen in @watch.tracked { @lives.has(seen.id) }

// Still water, which has no eddies.
pub fn Eddies.new() -> Eddies { Eddies { watch: Watch(Flow(Current.still()), []) } }

// Whether this is the current that the eddies were last checked against.
pub spec fn Eddies.are_checked_against(self, surface: Current) -> Bool {
  @watch.flow == Flow(surface)
}

pub spec fn Eddies.are_no_older_than(self, earlier: Eddies) -> Bool {
  every id, life in @lives { life.age == (earlier.lives.get(id)?.age else 0) }
}

pub spec fn are_circled(eddies: [Eddy], surface: Current) -> Bool {
  every eddy in eddies { Flow(surface).circles(eddy.center, eddy.turning) }
}

// From the oldest to the youngest.
pub fn Eddies.all(self) -> List<Eddy> {
  claim never panics
  claim result.map(eddy => Sighting { id: eddy.id, center: eddy.center, turning: eddy.turning })
    == @watch.tracked

  @watch.tracked.map(seen => Eddy {
    id: seen.id,
    center: seen.center,
    turning: seen.turning,
    life: @lives[seen.id],
  })
}

// All the eddies of a pan that's just been poured. They have an age of 0.
pub fn Eddies.found_in(survey: Survey) -> Eddies {
  claim result.are_checked_against(survey.upper)

  flow = Flow(survey.upper)
  var eddies = Eddies(), found = List<Find>()
  eddies.search(flow, :everywhere, survey.upper, edit found)
  eddies.track(found, flow, survey, ticks_older: 0)
  eddies
}

// Follows the eddies through a tick of weather.
pub fn Eddies.tick(edit self, survey: Survey) {
  claim @are_checked_against(survey.upper)

  flow = Flow(survey.upper)
  var found = @find_again(flow, :everywhere)
  if @ticks % ticks_per_search == 0 { @search(flow, :everywhere, survey.upper, edit found) }
  @ticks += 1
  @track(found, flow, survey, ticks_older: 1)
}

// Looks again though no time has passed, as after a stir. No eddy ages, and one is found, moved or
// lost only where the flow has changed.
pub fn Eddies.recheck(edit self, survey: Survey) {
  claim @are_checked_against(survey.upper) and @are_no_older_than(old self)
  claim if (old self).are_checked_against(survey.upper) { identical(self, old self) }

  flow = Flow(survey.upper)
  if flow == @watch.flow { return }
  change = Change.where_unlike(@watch.flow)
  var found = @find_again(flow, change)
  @search(flow, change, survey.upper, edit found)
  @track(found, flow, survey, ticks_older: 0)
}

// The eddies from the last look that are still there.
fn Eddies.find_again(self, flow: Flow, change: Change) -> List<Find> {
  var found = List<Find>()
  for eddy in @all() {
    is_undisturbed = not [eddy.life.eye, eddy.center.cell()].any(cell => change.is_near(cell, flow))
    eye = (if is_undisturbed { some(eddy.life.eye) } else { follow(flow, eddy) }) else continue
    if has_room(found, eye) {
      found.push(Find {
        id: eddy.id,
        eye,
        turning: eddy.turning,
        last_center: eddy.center,
        is_undisturbed,
      })
    }
  }

  found
}

// Ends a look. From now on it's these that are tracked, if circling.stet agrees.
fn Eddies.track(edit self, found: [Find], take flow: Flow, survey: Survey, ticks_older: Int) {
  @lives = Map.of(found, find => (find.id, life_of(find, survey, @lives.get(find.id), ticks_older)))
  proposed = found.map(find => Sighting {
    id: find.id,
    center: center_of(find, flow, survey.upper),
    turning: find.turning,
  })

  @watch = Watch(flow, proposed)
}

// Whether the flow has changed anywhere that a ring around this cell could touch.
fn Change.is_near(self, center: Cell, flow: Flow) -> Bool {
  match self {
    :everywhere => true
    :where_unlike(last) => square_around(center, ring_radius + 1)
      .any(cell => flow.right[cell] != last.right[cell] or flow.down[cell] != last.down[cell])
  }
}

fn square_around(center: Cell, reach: u8) -> List<Cell> {
  width = 2 * Int(reach) + 1
  List
    .filled_by(width * width, k => center + (k / width - reach) * side + k % width - reach)
    .filter_map(Cell.of)
}

// The calmest cell near an eddy's last eye that water still circles in the same direction.
fn follow(flow: Flow, eddy: Eddy) -> Cell? {
  square_around(eddy.life.eye, 2)
    .sorted_by(cell => unrest(flow, cell))
    .first_where(cell => flow.circles(Spot.at_cell(cell), eddy.turning))
}

// Adds the new eddies that the change has made to those that have been found.
fn Eddies.search(edit self, flow: Flow, change: Change, surface: Current, edit found: List<Find>) {
  for eye in inner_start..inner_end {
    if not is_calmest(flow, eye) { continue }
    turning = Turning.all.first_where(way => flow.circles(Spot.at_cell(eye), way)) else continue
    if speed_around(surface, eye) < speed_at_birth or not has_room(found, eye) { continue }
    if not change.is_near(eye, flow) { continue }
    found.push(Find { id: @next_id, eye, turning })
    @next_id += 1
  }
}

fn is_calmest(flow: Flow, cell: Cell) -> Bool {
  grid.is_wet(cell)
    and [-side, -1, 1, side].all(step => unrest(flow, cell) <= unrest(flow, cell + step))
}

fn unrest(flow: Flow, cell: Cell) -> Int {
  Int(flow.right[cell]).pow(2) + Int(flow.down[cell]).pow(2)
}

fn has_room(others: [Find], eye: Cell) -> Bool {
  others.all(other => (grid.place_of(other.eye) - grid.place_of(eye)).length() > least_gap)
}

// The cells at the top, the sides and the bottom of the ring around a center.
fn compass_points(center: Cell) -> List<Cell> {
  [-side, -1, 1, side].map(step => Cell(center + step * ring_radius))
}

fn speed_around(surface: Current, center: Cell) -> F32 {
  compass_points(center).sum(cell => surface.at(cell).length()) / 4
}

fn life_of(find: Find, survey: Survey, before: Life?, ticks_older: Int) -> Life {
  if find.is_undisturbed and before is some(life) { return life }

  eye = find.eye
  around = compass_points(eye).sum(cell => survey.level(cell)) / 4
  Life {
    eye,
    speed: speed_around(survey.upper, eye),
    is_low: survey.level(eye) < around,
    age: (before?.age else 0) + ticks_older,
  }
}

// Waves on the surface jostle the center, so its path is smoothed. If that would leave it where
// water doesn't circle, it's drawn toward the eye, which water does circle, until it's near enough.
fn center_of(find: Find, flow: Flow, surface: Current) -> Spot {
  claim if flow.circles(Spot.at_cell(find.eye), find.turning) { flow.circles(result, find.turning) }

  if find.is_undisturbed and find.last_center is some(last) and flow.circles(last, find.turning) {
    return last
  }

  still = still_point(surface, find.eye)
  smoothed = (find.last_center?.place() else still).mix(still, 0.15)
  for eighths in 0..8 {
    center = Spot(smoothed.mix(grid.place_of(find.eye), F32(eighths) / 8))
    if flow.circles(center, find.turning) { return center }
  }

  Spot.at_cell(find.eye)
}

// Where the velocity is zero, if it changes as evenly near a cell as it does across it.
fn still_point(surface: Current, cell: Cell) -> Vec2 {
  per_column = (surface.at(cell + 1) - surface.at(cell - 1)) / 2
  per_row = (surface.at(cell + side) - surface.at(cell - side)) / 2
  velocity = surface.at(cell)
  offset =
    vec2(per_row.cross(velocity), velocity.cross(per_column)) / max(per_column.cross(per_row), 1e-9)
  grid.place_of(cell) + offset.max(vec2(-1, -1)).min(vec2(1, 1))
}
