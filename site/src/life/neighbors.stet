// Everyone's body, sorted by where it is, so that each person need only look at those nearby.
import shading { Vec2 }
import ../rules/crowd { Cover, Id }
import ../rules/geometry

part proofs/neighbors

// Nobody notices anyone who's farther away than this.
pub const sight_meters = 2

const columns = geometry.width / 1000 / sight_meters
const rows = geometry.depth / 1000 / sight_meters

// What a stranger can tell about someone at a glance. `host` is whose umbrella they're under, or
// are making for.
pub data Body { id: Id, at: Vec2, velocity: Vec2, cover: Cover = :bare, host: Id? = none }

pub fn Body.is_with(self, other: Body) -> Bool { @host == other.id or other.host == @id }

// The bodies of cell k are `bodies[starts[k]..starts[k + 1]]`.
pub type Neighbors { pub readonly bodies: List<Body>, starts: List<Int> }

pub fn Neighbors.of(bodies: [Body]) -> Neighbors {
  // Sorting loses nobody, and lists nobody twice.
  claim every body in bodies {
    any kept in result.bodies { kept.id == body.id }
  }

  claim if bodies.all_distinct(body => body.id) { result.bodies.all_distinct(body => body.id) }

  var starts = List.filled(columns * rows + 1, 0), sorted = List<Body>()
  for body in bodies { starts[cell_of(body.at)] += 1 }
  for cell in 1..starts.size {
    invariant every c in 0..starts.size {
      starts[c] == if c < cell { count_through(bodies, c) } else { count_in(bodies, c) }
    }

    starts[cell] += starts[cell - 1]
  }

  // Each cell's count now marks its end, and comes down to its start as the cell is filled.
  sorted.extend(bodies)
  for k, body in bodies {
    invariant every c in 0..starts.size {
      starts[c] == count_through(bodies, c) - count_in(bodies[..k], c)
    }

    invariant every j in 0..k {
      0 <= place_of(bodies, j) < sorted.size and sorted[place_of(bodies, j)].id == bodies[j].id
    }

    prove every j in 0..k { place_of(bodies, j) != place_of(bodies, k) } by {
      places_differ(bodies, j, k)
    }

    cell = cell_of(body.at)
    starts[cell] -= 1

    // So this overwrites no body that was put down earlier.
    prove starts[cell] == place_of(bodies, k)
    sorted[starts[cell]] = body
  }

  proof none_is_repeated(bodies, sorted)
  Neighbors { bodies: sorted, starts }
}

fn cell_of(at: Vec2) -> Int {
  claim 0 <= result < columns * rows

  (at.y / sight_meters).to_int_clamped(0, rows - 1) * columns
    + (at.x / sight_meters).to_int_clamped(0, columns - 1)
}

// Fills a list with everyone in sight of a point. The caller lends the list, to save making
// thousands.
pub fn Neighbors.gather(self, at: Vec2, edit found: List<Body>, except: Id? = none) {
  found.clear()
  (row, column) = (cell_of(at) / columns, cell_of(at) % columns)
  for y in max(row - 1, 0)..min(row + 2, rows) {
    first = @starts[y * columns + max(column - 1, 0)]
    end = @starts[y * columns + min(column + 2, columns)]
    for body in @bodies[first..end] {
      if (body.at - at).length_squared() < sight_meters * sight_meters and except != body.id {
        found.push(body)
      }
    }
  }
}
