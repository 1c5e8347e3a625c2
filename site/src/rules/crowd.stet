// Everyone in the square, and the rules that they can't break. Other modules decide what people
// would like to do, but they can only change a Crowd through these methods.
import ./airspace { Airspace, canopy_radius, would_overlap }
import ./geometry { Shape, Spot, are_clear_of, is_in_circle, squared_gap }
import ./plan { Exit, exit_count }

pub const capacity = 3000
pub const body_radius = 220

// Whoever is nearer than this to an umbrella's owner has at least a shoulder under the canopy.
pub const guest_reach = canopy_radius + body_radius

// A number that's someone's own from when they land until they leave.
pub type Id = Int where 0 <= it < capacity

// What's over someone's head: nothing, their own umbrella, or a stranger's.
pub type Cover = bare | umbrella(guest: Id?) | guest_of(host: Id)

pub data Person { at: Spot, goal: Exit, cover: Cover = :bare }

pub type Crowd {
  pub readonly people: List<Person?>,
  pub readonly landed: Int = 0,
  pub readonly exited: List<Int>,
  airspace: Airspace,
} where people.size == capacity and exited.size == exit_count
  // Everyone who lands is either in the square or counted at an exit.
  claim @landed == @people.count(person => person is not none) + @exited.sum()
  // Nobody is ever in a wall or in the harbor, and no open umbrella reaches over either.
  claim every slot in @people {
    if slot is some(person) {
      plan.has_space_for(person.at, body_radius)
        and (not person.is_open() or plan.has_space_for(person.at, canopy_radius))
    }
  }
  // No two open umbrellas ever overlap.
  claim every a: Id {
    every b: Id {
      if a != b and canopy_of(@people[a]) is some(first) and canopy_of(@people[b]) is some(second) {
        not would_overlap(first, second)
      }
    }
  }
  // A guest and a host always name each other, so an umbrella has at most one guest.
  claim every id: Id {
    if host_of(@people[id]) is some(host) { guest_of(@people[host]) == id }
  }
  claim every id: Id {
    if guest_of(@people[id]) is some(guest) { host_of(@people[guest]) == id }
  }
  // A guest is always under the host's canopy.
  claim every id: Id {
    if @people[id] is some(guest) and guest.cover is :guest_of(host) {
      is_in_reach(guest.at, @people[host])
    }
  }
  // The airspace has every open umbrella, and nothing else.
  claim every id: Id {
    if canopy_of(@people[id]) is some(spot) { @airspace.owner_at(spot) == id }
  }
  claim every spot: Spot {
    if @airspace.owner_at(spot) is some(id) {
      0 <= id < capacity and canopy_of(@people[id]) == spot
    }
  }
  // Each kind of change has just one way in, which has that change's rule. These also bind any
  // method that's added later.
  claim every method except [open] { opens_no_umbrella(self, old self) }
  claim every method except [join] { takes_in_no_guest(self, old self) }
  claim every pub method except [land, leave, step] { moves_nobody(self, old self) }
  claim every pub method except [land, leave] { has_same_counts(self, old self) }

pub fn Person.is_open(self) -> Bool { @cover is :umbrella(_) }

// The other person under the same umbrella.
pub fn Person.companion(self) -> Id? {
  match @cover {
    :bare => none
    :umbrella(guest) => guest
    :guest_of(host) => host
  }
}

pub fn Person.is_brought_closer_by(self, to: Spot) -> Bool {
  to.distance_squared(@goal.gate()) < @at.distance_squared(@goal.gate())
}

pub fn Crowd.new() -> Crowd {
  Crowd {
    people: List.filled(capacity, none),
    exited: List.filled(exit_count, 0),
    airspace: Airspace(),
  }
}

pub fn Crowd.present(self) -> Int { @people.count(person => person is not none) }

// ## Coming and going

// Returns none if the square is full, or if there's no pavement there.
pub fn Crowd.land(edit self, at: Spot, goal: Exit) -> Id? {
  claim @exited == old @exited
  claim every other: Id { result == other or @people[other] == (old @people)[other] }
  claim (result is none)
    == (not plan.has_space_for(at, body_radius) or every slot in old @people { slot is not none })
  claim if result is some(id) {
    (old @people)[id] is none and @people[id] == Person { at, goal } and @landed == old @landed + 1
  } else {
    identical(self, old self)
  }

  if not plan.has_space_for(at, body_radius) { return none }
  id = try @people.find_where(person => person is none)
  @people[id] = Person { at, goal }
  @landed += 1
  id
}

// Counts someone out if they're at their own exit, and returns whether it did.
pub fn Crowd.leave(edit self, id: Id) -> Bool {
  spec before = (old @people)[id]
  claim result == (before is some(person) and person.goal.is_reached_from(person.at))
  claim if result { @people[id] is none } else { identical(self, old self) }
  claim @landed == old @landed and spares_bystanders(id, self, old self)
  claim every exit: Exit {
    @exited[Int(exit)]
      == (old @exited)[Int(exit)] + (if result and before?.goal == exit { 1 } else { 0 })
  }

  person = @people[id] else return false
  if not person.goal.is_reached_from(person.at) { return false }
  @part(id)
  @fold(id)
  @people[id] = none
  @exited[Int(person.goal)] += 1
  true
}

// ## Walking

// Takes one step, or stands still if a wall, the water or a stall is in the way. Someone who has
// had a stall dropped on them may walk out of it. An umbrella that has no room at the end of the
// step snaps shut.
pub fn Crowd.step(edit self, id: Id, wish: Spot, stalls: [Shape]) {
  claim spares_bystanders(id, self, old self)
  spec before = (old @people)[id]
  claim if before is some(was) {
    is_free = plan.has_space_for(wish, body_radius) and enters_no_stall(was.at, wish, stalls)
    @people[id]?.goal == was.goal and @people[id]?.at == (if is_free { wish } else { was.at })
  } else {
    identical(self, old self)
  }

  // A guest leaves as soon as a step doesn't bring them closer to their own gate.
  claim if before is some(was) and @people[id] is some(now) and now.cover is :guest_of(_) {
    is_nearer_gate(now, was)
  }

  // Nobody walks into a stall, so one can only be in someone's way by being put there.
  claim if before is some(was) and @people[id] is some(now) {
    enters_no_stall(was.at, now.at, stalls)
  }

  claim if canopy_of(@people[id]) is some(at) { are_clear_of(stalls, at, canopy_radius) }

  // An umbrella stays up exactly when it touches no wall, stall or other umbrella.
  claim if before is some(was) and @people[id] is some(now) {
    now.is_open() == (was.is_open() and touches_nothing(old @people, id, now.at, stalls))
  }

  // Two go on sharing exactly when they're still in reach, and the one who stepped is a host whose
  // umbrella is still up, or a guest who got closer.
  claim if before is some(was) and @people[id] is some(now) and companion_of(was) is some(other) {
    (companion_of(now) == other)
      == (is_in_reach(now.at, (old @people)[other])
        and (if was.is_open() { now.is_open() } else { is_nearer_gate(now, was) }))
  }

  person = @people[id] else return
  to = if can_step(person.at, wish, stalls) { wish } else { person.at }
  if person.companion() is some(other) {
    is_worth_it = person.is_open() or person.is_brought_closer_by(to)
    if not (is_worth_it and is_in_reach(to, @people[other])) { @part(id) }
  }

  if person.is_open() and not fits(@airspace, id, to, stalls) { @fold(id) }
  @move(id, to)
}

pub fn can_step(from: Spot, to: Spot, stalls: [Shape]) -> Bool {
  plan.has_space_for(to, body_radius)
    and stalls.all(
      stall => stall.is_clear_of(to, body_radius) or not stall.is_clear_of(from, body_radius)
    )
}

// Moves someone to a spot where they break no rule as they are.
fn Crowd.move(edit self, id: Id, to: Spot) {
  proved require plan.has_space_for(to, body_radius)
  proved require if canopy_of(@people[id]) is not none {
    plan.has_space_for(to, canopy_radius) and @airspace.has_room_for(id, to)
  }

  proved require if @people[id] is some(person) and person.companion() is some(other) {
    is_in_reach(to, @people[other])
  }

  claim if (old @people)[id] is some(was) { @people[id] == Person { ..was, at: to } }
  claim every other: Id { other == id or @people[other] == (old @people)[other] }

  person = @people[id] else return
  if person.is_open() {
    @airspace.vacate(person.at)
    @airspace.occupy(to, id)
  }

  @people[id] = Person { ..person, at: to }
}

// ## Umbrellas

// Opens someone's umbrella if there's room for it, and returns whether it did.
pub fn Crowd.open(edit self, id: Id, stalls: [Shape]) -> Bool {
  claim every other: Id { other == id or @people[other] == (old @people)[other] }
  claim result
    == ((old @people)[id] is some(person)
      and person.cover is :bare
      and has_room(old @people, id, person.at, stalls))
  claim if result { @people[id]?.cover == Cover.umbrella(none) } else { identical(self, old self) }

  person = @people[id] else return false
  if person.cover is not :bare or not fits(@airspace, id, person.at, stalls) { return false }
  if is_anyone_under(@people, id, person.at) { return false }
  @airspace.occupy(person.at, id)
  @people[id] = Person { ..person, cover: :umbrella(none) }
  true
}

pub fn Crowd.fold(edit self, id: Id) {
  claim spares_bystanders(id, self, old self)
  claim if canopy_of((old @people)[id]) is none {
    identical(self, old self)
  } else {
    @people[id]?.cover == Cover.bare
  }

  person = @people[id] else return
  if not person.is_open() { return }
  @part(id)
  @airspace.vacate(person.at)
  @people[id] = Person { ..person, cover: :bare }
}

fn fits(open_ones: Airspace, owner: Id, at: Spot, stalls: [Shape]) -> Bool {
  open_ones.has_room_for(owner, at)
    and plan.has_space_for(at, canopy_radius)
    and are_clear_of(stalls, at, canopy_radius)
}

fn is_anyone_under(people: [Person?], owner: Id, at: Spot) -> Bool {
  for id, slot in people {
    if id != owner and is_in_reach(at, slot) { return true }
  }

  false
}

// ## Guests

// Tucks someone in under an open umbrella that has no guest yet, and returns whether it did.
pub fn Crowd.join(edit self, guest: Id, host: Id) -> Bool {
  claim every other: Id {
    other == guest or other == host or @people[other] == (old @people)[other]
  }

  claim result
    == ((old @people)[guest] is some(person)
      and person.cover is :bare
      and (old @people)[host]?.cover == Cover.umbrella(none)
      and is_in_reach(person.at, (old @people)[host]))
  claim if result { host_of(@people[guest]) == host } else { identical(self, old self) }

  newcomer = @people[guest] else return false
  owner = @people[host] else return false
  if newcomer.cover is not :bare or owner.cover is not :umbrella(none) { return false }
  if not is_in_reach(newcomer.at, owner) { return false }
  @people[guest] = Person { ..newcomer, cover: :guest_of(host) }
  @people[host] = Person { ..owner, cover: :umbrella(guest) }
  true
}

// Parts someone from their guest or their host. The umbrella stays open.
pub fn Crowd.part(edit self, id: Id) {
  claim @people[id] == unshared((old @people)[id])
  claim spares_bystanders(id, self, old self)

  person = @people[id] else return
  other_id = person.companion() else return
  other = @people[other_id] else panic("a companion is always in the square")
  @people[id] = person.alone()
  @people[other_id] = other.alone()
}

fn Person.alone(self) -> Person {
  Person { ..self, cover: if @is_open() { :umbrella(none) } else { :bare } }
}

fn is_in_reach(at: Spot, companion: Person?) -> Bool {
  companion is some(other) and at.is_within(guest_reach, other.at)
}

// ## For the claims

// This is the rule as a guest would put it: nobody else is tucked in under the same umbrella.
pub proof fn guests_never_share(crowd: Crowd, a: Id, b: Id) {
  claim if a != b and host_of(crowd.people[a]) is some(host) { host_of(crowd.people[b]) != host }
}

// Being in reach means that the guest's body and the host's canopy overlap.
pub proof fn reach_ends_at_the_rim(at: Spot, host: Person?) {
  claim is_in_reach(at, host)
    == (host is some(person) and is_in_circle(person.at, at, canopy_radius + body_radius))
}

pub spec fn host_of(slot: Person?) -> Id? {
  if slot is some(person) and person.cover is :guest_of(host) { host } else { none }
}

spec fn guest_of(slot: Person?) -> Id? {
  if slot is some(person) and person.cover is :umbrella(guest) { guest } else { none }
}

spec fn has_same_counts(now: Crowd, before: Crowd) -> Bool {
  now.landed == before.landed and now.exited == before.exited
}

spec fn moves_nobody(now: Crowd, before: Crowd) -> Bool {
  every id: Id {
    now.people[id]?.at == before.people[id]?.at and now.people[id]?.goal == before.people[id]?.goal
  }
}

spec fn opens_no_umbrella(now: Crowd, before: Crowd) -> Bool {
  every id: Id {
    canopy_of(now.people[id]) is none or canopy_of(before.people[id]) is not none
  }
}

spec fn takes_in_no_guest(now: Crowd, before: Crowd) -> Bool {
  every id: Id {
    host_of(now.people[id]) is none or host_of(now.people[id]) == host_of(before.people[id])
  }
}

// All that can happen to anyone but the actor is that they stop sharing with the actor.
spec fn spares_bystanders(actor: Id, now: Crowd, before: Crowd) -> Bool {
  every id: Id {
    id == actor
      or now.people[id] == before.people[id]
      or (companion_of(before.people[id]) == actor
        and now.people[id] == unshared(before.people[id]))
  }
}

spec fn companion_of(slot: Person?) -> Id? {
  if host_of(slot) is some(host) { host } else { guest_of(slot) }
}

// A host who stops sharing keeps the umbrella up, and a guest is left in the rain.
spec fn unshared(slot: Person?) -> Person? {
  person = try slot
  match person.cover {
    :umbrella(_) => Person { ..person, cover: :umbrella(none) }
    :guest_of(_) | :bare => Person { ..person, cover: :bare }
  }
}

pub spec fn canopy_of(slot: Person?) -> Spot? {
  if slot is some(person) and person.is_open() { person.at } else { none }
}

pub spec fn is_nearer_gate(now: Person, was: Person) -> Bool {
  squared_gap(now.at, was.goal.gate()) < squared_gap(was.at, was.goal.gate())
}

spec fn enters_no_stall(from: Spot, to: Spot, stalls: [Shape]) -> Bool {
  every stall in stalls {
    if stall.is_clear_of(from, body_radius) { stall.is_clear_of(to, body_radius) }
  }
}

// An umbrella has room to open if it would hit no wall, stall or other umbrella, and no part of a
// stranger.
spec fn has_room(people: [Person?], owner: Id, at: Spot, stalls: [Shape]) -> Bool {
  touches_nothing(people, owner, at, stalls) and every id, slot in people {
    if id != owner and slot is some(other) {
      not is_in_circle(other.at, at, canopy_radius + body_radius)
    }
  }
}

// Once it's up, it's above people's heads.
spec fn touches_nothing(people: [Person?], owner: Id, at: Spot, stalls: [Shape]) -> Bool {
  plan.has_space_for(at, canopy_radius)
    and are_clear_of(stalls, at, canopy_radius)
    and every id, slot in people {
      if id != owner and canopy_of(slot) is some(other) { not would_overlap(at, other) }
    }
}
