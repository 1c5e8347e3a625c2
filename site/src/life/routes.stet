// The ways across the square, which shift as it fills and empties.
import shading { Vec2, smoothstep }
import ../meters { Outline }
import ../rules/crowd { Person }
import ../rules/plan { Exit, exit_count }
import ./route_map { RouteMap, cell_count, cell_of, columns, middle_of }

pub const walls: List<Outline> = plan.obstacles.map(meters.outline)
pub const roofs: List<Outline> = (plan.awnings + plan.arcades).map(meters.outline)

pub fn is_covered(covers: [Outline], at: Vec2) -> Bool { covers.any(cover => cover.is_near(at, 0)) }

const solid_effort = 300

// `ground` is the effort of crossing each cell when nobody is about, and `crowding` is how many
// people there have lately been to the square meter.
pub type Routes { ground: List<F32>, crowding: List<F32>, quick: List<RouteMap>, turn: Int = 0 }

pub fn Routes.new() -> Routes {
  ground = List.filled_by(cell_count, cell => 1 + effort_beside(walls, middle_of(cell)))
  quick = Exit.all.map(exit => RouteMap.toward(exit.gate(), ground))
  Routes { ground, crowding: List.filled(cell_count, F32(0)), quick }
}

// Routes give corners a little room. A solid thing is costly but not impossible to cross, so
// there's a way out of it for someone who finds themselves inside.
fn effort_beside(solids: [Outline], at: Vec2) -> F32 {
  var nearest: F32 = 1
  for solid in solids {
    if solid.is_near(at, 1) { nearest = min(nearest, solid.distance(at)) }
  }

  if nearest < 0.24 { solid_effort } else { smoothstep(1, 0, nearest) }
}

// Works out one map again. They take turns, so that no frame has to wait for them all.
pub fn Routes.refresh_next(edit self, people: [Person?]) {
  @count_heads(people)
  effort = List.filled_by(cell_count, cell => @ground[cell] + @crowding[cell] * 0.9)
  @quick[@turn] = RouteMap.toward(Exit.all[@turn].gate(), effort)
  @turn = (@turn + 1) % exit_count
}

// Each person is spread over the 25 cells round them, which come to 6.25 square meters.
fn Routes.count_heads(edit self, people: [Person?]) {
  share: F32 = 0.04
  for edit level in @crowding { level *= 1 - share }
  for slot in people {
    person = slot else continue
    for down in -2..=2 {
      middle = cell_of(person.at) + down * columns
      for cell in max(middle - 2, 0)..min(middle + 3, cell_count) {
        @crowding[cell] += share / 6.25
      }
    }
  }
}

pub fn Routes.direction_for(self, person: Person) -> Vec2 {
  @quick[Int(person.goal)].direction_at(person.at)
}

pub fn Routes.is_blocked(self, at: Vec2) -> Bool {
  @ground[cell_of(meters.nearest_spot(at))] >= solid_effort
}
