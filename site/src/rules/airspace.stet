// Where the open umbrellas are. It's a grid whose cells are too small to hold the middles of two,
// so looking for room takes 25 cells however large the crowd is.
import ./geometry { Spot, is_in_circle, squared_gap }

pub const canopy_radius = 600
pub const canopy_span = 2 * canopy_radius

const cell_size = 800
const columns = 120
const rows = 58

data Canopy { owner: Int, at: Spot }

pub type Airspace { cells: List<Canopy?> } where cells.size == columns * rows
  claim every k, cell in @cells {
    if cell is some(canopy) { cell_of(canopy.at) == k }
  }

fn cell_of(spot: Spot) -> Int { spot.y / cell_size * columns + spot.x / cell_size }

pub fn would_overlap(a: Spot, b: Spot) -> Bool { a.is_within(canopy_span, b) }

pub fn Airspace.new() -> Airspace {
  claim every spot: Spot { result.owner_at(spot) is none }

  Airspace { cells: List.filled(columns * rows, none) }
}

// Whose umbrella has its middle exactly here.
pub fn Airspace.owner_at(self, spot: Spot) -> Int? {
  canopy = try @cells[cell_of(spot)]
  if canopy.at == spot { canopy.owner } else { none }
}

// Whether the owner's umbrella would be clear of everyone else's if it were here.
pub fn Airspace.has_room_for(self, owner: Int, spot: Spot) -> Bool {
  claim result == every other: Spot { @lets_open(owner, spot, other) }

  prove every other: Spot {
    not would_overlap(spot, other) or are_cells_near(spot, other)
  } by {
    overlaps_are_near(spot, other)
  }

  (column, row) = (spot.x / cell_size, spot.y / cell_size)
  for y in max(row - 2, 0)..min(row + 3, rows) {
    invariant every other: Spot { other.y / cell_size >= y or @lets_open(owner, spot, other) }

    for x in max(column - 2, 0)..min(column + 3, columns) {
      invariant every other: Spot {
        other.y / cell_size != y or other.x / cell_size >= x or @lets_open(owner, spot, other)
      }

      if @cells[y * columns + x] is some(canopy)
          and canopy.owner != owner
          and would_overlap(spot, canopy.at) {
        return false
      }
    }
  }

  true
}

pub fn Airspace.occupy(edit self, spot: Spot, owner: Int) {
  proved require every other: Spot { @owner_at(other) is none or not would_overlap(spot, other) }
  claim @owner_at(spot) == owner
  claim every other: Spot {
    other == spot or @owner_at(other) == (old self).owner_at(other)
  }

  prove every other: Spot {
    cell_of(other) != cell_of(spot) or would_overlap(spot, other)
  } by {
    cellmates_overlap(spot, other)
  }

  @cells[cell_of(spot)] = Canopy { owner, at: spot }
}

pub fn Airspace.vacate(edit self, spot: Spot) {
  proved require @owner_at(spot) is not none
  claim @owner_at(spot) is none
  claim every other: Spot {
    other == spot or @owner_at(other) == (old self).owner_at(other)
  }

  @cells[cell_of(spot)] = none
}

// ## For the proofs

// No spot on the ground is under two canopies that are said not to overlap.
pub proof fn no_spot_is_under_both(a: Spot, b: Spot, spot: Spot) {
  claim if is_in_circle(spot, a, canopy_radius) and is_in_circle(spot, b, canopy_radius) {
    would_overlap(a, b)
  }

  square_of_difference(a.x - spot.x, b.x - spot.x)
  square_of_difference(a.y - spot.y, b.y - spot.y)
}

// Nor do they ask for more room than that, so two may stand rim to rim.
pub proof fn rims_may_touch(a: Spot, b: Spot) {
  claim would_overlap(a, b) == is_in_circle(b, a, 2 * canopy_radius)
}

proof fn square_of_difference(a: Int, b: Int) { claim (a - b) * (a - b) <= 2 * a * a + 2 * b * b }

// Whatever is at `other` leaves room for the owner's umbrella at `spot`.
spec fn Airspace.lets_open(self, owner: Int, spot: Spot, other: Spot) -> Bool {
  @owner_at(other) is none or @owner_at(other) == owner or not would_overlap(spot, other)
}

spec fn are_cells_near(a: Spot, b: Spot) -> Bool {
  -2 <= a.x / cell_size - b.x / cell_size <= 2 and -2 <= a.y / cell_size - b.y / cell_size <= 2
}

proof fn overlaps_are_near(a: Spot, b: Spot) {
  claim if would_overlap(a, b) { are_cells_near(a, b) }

  prove if would_overlap(a, b) {
    (a.x - b.x).abs() < canopy_span and (a.y - b.y).abs() < canopy_span
  }
}

proof fn cellmates_overlap(a: Spot, b: Spot) {
  claim if cell_of(a) == cell_of(b) { would_overlap(a, b) }

  prove if cell_of(a) == cell_of(b) {
    (a.x - b.x).abs() < cell_size and (a.y - b.y).abs() < cell_size
  }
}
