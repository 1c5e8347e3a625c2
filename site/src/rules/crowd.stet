// Everyone in the square, and the rules that they can't break. Other modules decide what people
// would like to do, but they can only change a Crowd through these methods.
import ./airspace { Airspace, canopy_radius, would_overlap }
import ./geometry { Shape, Spot, are_clear_of }
import ./plan { Exit, exit_count }

pub const capacity = 3000
pub const body_radius = 220

// A number that's someone's own from when they land until they leave.
pub type Id = Int where 0 <= it < capacity

pub type Cover = bare | umbrella

pub data Person { at: Spot, goal: Exit, cover: Cover = :bare }

pub type Crowd {
  pub readonly people: List<Person?>,
  pub readonly landed: Int = 0,
  pub readonly exited: List<Int>,
  airspace: Airspace,
} where people.size == capacity and exited.size == exit_count
  // Everyone who lands is either in the square or counted at an exit.
  claim @landed == @people.count(person => person is not none) + @exited.sum()
  // Nobody is ever in a wall or in the harbor, and no open umbrella reaches over either.
  claim every slot in @people {
    if slot is some(person) {
      plan.has_space_for(person.at, body_radius)
        and (not person.is_open() or plan.has_space_for(person.at, canopy_radius))
    }
  }
  // No two open umbrellas ever overlap.
  claim every a: Id {
    every b: Id {
      if a != b and canopy_of(@people[a]) is some(first) and canopy_of(@people[b]) is some(second) {
        not would_overlap(first, second)
      }
    }
  }
  // The airspace has every open umbrella, and nothing else.
  claim every id: Id {
    if canopy_of(@people[id]) is some(spot) { @airspace.owner_at(spot) == id }
  }
  claim every spot: Spot {
    if @airspace.owner_at(spot) is some(id) {
      0 <= id < capacity and canopy_of(@people[id]) == spot
    }
  }

pub fn Person.is_open(self) -> Bool { @cover is :umbrella }

pub fn Crowd.new() -> Crowd {
  Crowd {
    people: List.filled(capacity, none),
    exited: List.filled(exit_count, 0),
    airspace: Airspace(),
  }
}

pub fn Crowd.present(self) -> Int { @people.count(person => person is not none) }

// ## Coming and going

// Returns none if the square is full, or if there's no pavement there.
pub fn Crowd.land(edit self, at: Spot, goal: Exit) -> Id? {
  claim if result is some(id) {
    (old @people)[id] is none and @people[id] == Person { at, goal } and @landed == old @landed + 1
  } else {
    identical(self, old self)
  }

  if not plan.has_space_for(at, body_radius) { return none }
  id = try @people.find_where(person => person is none)
  @people[id] = Person { at, goal }
  @landed += 1
  id
}

// Counts someone out if they're at their own exit, and returns whether it did.
pub fn Crowd.leave(edit self, id: Id) -> Bool {
  spec before = (old @people)[id]
  claim result == (before is some(person) and person.goal.is_reached_from(person.at))
  claim if result { @people[id] is none } else { identical(self, old self) }
  claim @landed == old @landed
  claim every exit: Exit {
    @exited[Int(exit)]
      == (old @exited)[Int(exit)] + (if result and before?.goal == exit { 1 } else { 0 })
  }

  person = @people[id] else return false
  if not person.goal.is_reached_from(person.at) { return false }
  @fold(id)
  @people[id] = none
  @exited[Int(person.goal)] += 1
  true
}

// Takes one step, or stands still if there's no pavement there. An umbrella that has no room at the
// end of the step snaps shut.
pub fn Crowd.step(edit self, id: Id, wish: Spot, stalls: [Shape]) {
  claim if @people[id] is some(now) and now.is_open() {
    are_clear_of(stalls, now.at, canopy_radius)
  }

  person = @people[id] else return
  to = if plan.has_space_for(wish, body_radius) { wish } else { person.at }
  @fold(id)
  if person.is_open() and fits(@airspace, to, stalls) {
    @airspace.occupy(to, id)
    @people[id] = Person { ..person, at: to }
  } else {
    @people[id] = Person { ..person, at: to, cover: :bare }
  }
}

// ## Umbrellas

// Opens someone's umbrella if there's room for it, and returns whether it did.
pub fn Crowd.open(edit self, id: Id, stalls: [Shape]) -> Bool {
  claim result
    == ((old @people)[id] is some(person)
      and person.cover is :bare
      and has_room(old @people, id, person.at, stalls))
  claim if result { @people[id]?.cover == Cover.umbrella } else { identical(self, old self) }

  person = @people[id] else return false
  if person.cover is not :bare or not fits(@airspace, person.at, stalls) { return false }
  if is_anyone_under(@people, id, person.at) { return false }
  @airspace.occupy(person.at, id)
  @people[id] = Person { ..person, cover: :umbrella }
  true
}

pub fn Crowd.fold(edit self, id: Id) {
  person = @people[id] else return
  if not person.is_open() { return }
  @airspace.vacate(person.at)
  @people[id] = Person { ..person, cover: :bare }
}

fn fits(open_ones: Airspace, at: Spot, stalls: [Shape]) -> Bool {
  open_ones.has_room_at(at)
    and plan.has_space_for(at, canopy_radius)
    and are_clear_of(stalls, at, canopy_radius)
}

fn is_anyone_under(people: [Person?], owner: Id, at: Spot) -> Bool {
  for id, slot in people {
    if id != owner and slot is some(other) and at.is_within(canopy_radius, other.at) { return true }
  }

  false
}

// ## For the claims

spec fn canopy_of(slot: Person?) -> Spot? {
  if slot is some(person) and person.is_open() { person.at } else { none }
}

// An umbrella has room to open if it would hit no wall, stall, stranger or other umbrella.
spec fn has_room(people: [Person?], owner: Id, at: Spot, stalls: [Shape]) -> Bool {
  plan.has_space_for(at, canopy_radius)
    and are_clear_of(stalls, at, canopy_radius)
    and every id, slot in people {
      if id != owner and slot is some(other) {
        not at.is_within(canopy_radius, other.at)
          and not (other.is_open() and would_overlap(at, other.at))
      }
    }
}
