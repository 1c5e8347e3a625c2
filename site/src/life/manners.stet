// The trade that everyone is making, between staying dry and taking up room.
import math { tau }
import shading { Vec2, direction, smoothstep }
import ../rules/crowd { Id, Person }
import ./neighbors { Body }
import ./terrain { Terrain }
import ./walker { Walker }

const feelers: List<Vec2> = List.filled_by(8, k => direction(F32(k) * tau / 8) * 2.6)

// About how many strangers are within arm's reach. They count for more where walls close in.
pub fn press_on(me: Body, nearby: [Body], terrain: Terrain) -> F32 {
  var strangers: F32 = 0
  for other in nearby {
    if not me.is_with(other) { strangers += smoothstep(2, 0.5, (other.at - me.at).length()) }
  }

  blocked = feelers.count(feeler => terrain.is_blocked(me.at + feeler))
  strangers * (1 + F32(blocked * blocked) / 8)
}

// An umbrella is worth more the harder it rains, and is more of a nuisance in a crush or at a run.
// One that's up already gets the benefit of the doubt, or it would flap.
pub fn wants_umbrella_up(person: Person, walker: Walker) -> Bool {
  nuisance = 0.06 + (walker.press / 6).powi(3) + walker.hurry(person) * 0.15
  walker.has_umbrella
    and walker.rain * walker.dislike > nuisance * (if person.is_open() { 0.65 } else { 1 })
}

pub fn wants_shelter(person: Person, walker: Walker) -> Bool {
  walker.rain * walker.dislike > 0.1 and walker.hurry(person) < 0.5
}

// The nearest umbrella that has a place free, and is heading along the route.
pub fn choose_host(me: Body, route: Vec2, nearby: [Body]) -> Id? {
  offers = nearby.filter(other => other.cover is :umbrella(none) and is_heading(other, route, 0.9))
  offers.min_by(other => (other.at - me.at).length_squared())?.id
}

// A guest puts up with more of a detour than they'd have joined for.
pub fn is_worth_staying_with(host: Body, route: Vec2) -> Bool { is_heading(host, route, 0.55) }

fn is_heading(body: Body, route: Vec2, least_cosine: F32) -> Bool {
  body.velocity.dot(route) > max(body.velocity.length(), 0.5) * least_cosine
}
