// Why the counting sort in `Neighbors.of` gives each body a place of its own.
part of neighbors

spec fn count_in(bodies: [Body], cell: Int) -> Int {
  bodies.count(body => cell_of(body.at) == cell)
}

spec fn count_through(bodies: [Body], cell: Int) -> Int {
  bodies.count(body => cell_of(body.at) <= cell)
}

// Where the sort puts body k. Each cell is filled from its end.
spec fn place_of(bodies: [Body], k: Int) -> Int {
  require 0 <= k < bodies.size

  cell = cell_of(bodies[k].at)
  count_through(bodies, cell) - count_in(bodies[..k], cell) - 1
}

proof fn later_counts_include(bodies: [Body], k: Int, end: Int) {
  require 0 <= k < end <= bodies.size
  decreases end
  claim count_in(bodies[..k], cell_of(bodies[k].at))
    < count_in(bodies[..end], cell_of(bodies[k].at))

  if end > k + 1 { later_counts_include(bodies, k, end - 1) }
}

proof fn place_is_in_cell(bodies: [Body], k: Int) {
  require 0 <= k < bodies.size
  claim count_through(bodies, cell_of(bodies[k].at) - 1)
    <= place_of(bodies, k)
    < count_through(bodies, cell_of(bodies[k].at))
}

proof fn places_differ(bodies: [Body], j: Int, k: Int) {
  require 0 <= j < k < bodies.size
  claim place_of(bodies, j) != place_of(bodies, k)

  later_counts_include(bodies, j, k)
  place_is_in_cell(bodies, j)
}

// A list that has everyone, and is no longer, has no room for anyone twice.
proof fn none_is_repeated(bodies: [Body], sorted: [Body]) {
  require sorted.size == bodies.size
  require every body in bodies {
    any kept in sorted { kept.id == body.id }
  }

  claim if bodies.all_distinct(body => body.id) { sorted.all_distinct(body => body.id) }

  if bodies.all_distinct(body => body.id) {
    pigeonhole(bodies, body => body.id, sorted.map(body => body.id))
  }
}
