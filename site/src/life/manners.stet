// The trade that everyone is making, between staying dry and taking up room.
import math { tau }
import shading { Vec2, direction, smoothstep }
import ../meters
import ../rules/crowd { Id, Person }
import ./neighbors { Body }
import ./routes { Way }
import ./terrain { Terrain }
import ./walker { Walker }

const feelers: List<Vec2> = List.filled_by(8, k => direction(F32(k) * tau / 8) * 2.6)

// About how many strangers are within arm's reach. They count for more where walls close in.
pub fn press_on(me: Body, nearby: [Body], terrain: Terrain) -> F32 {
  var strangers: F32 = 0
  for other in nearby {
    if not me.is_with(other) { strangers += smoothstep(2, 0.5, (other.at - me.at).length()) }
  }

  blocked = feelers.count(feeler => terrain.is_blocked(me.at + feeler))
  strangers * (1 + F32(blocked * blocked) / 8)
}

// An umbrella is worth more the harder it rains, and is more of a nuisance in a crush or at a run.
// One that's up already gets the benefit of the doubt, or it would flap.
pub fn wants_umbrella_up(person: Person, walker: Walker) -> Bool {
  nuisance = 0.06 + (walker.press / 5.5).powi(3) + walker.hurry(person) * 0.15
  walker.has_umbrella
    and walker.rain * walker.dislike > nuisance * (if person.is_open() { 0.65 } else { 1 })
}

pub fn wants_a_host(person: Person, walker: Walker) -> Bool {
  not walker.has_umbrella and walker.rain * walker.dislike > 0.12 and walker.hurry(person) < 0.5
}

// The nearest umbrella that has a place free, and is heading along the route.
pub fn choose_host(me: Body, route: Vec2, nearby: [Body]) -> Id? {
  offers = nearby.filter(other => other.cover is :umbrella(none) and is_heading(other, route, 0.9))
  offers.min_by(other => (other.at - me.at).length_squared())?.id
}

// A guest puts up with more of a detour than they'd have joined for.
pub fn is_worth_staying_with(host: Body, route: Vec2) -> Bool { is_heading(host, route, 0.7) }

fn is_heading(body: Body, route: Vec2, least_cosine: F32) -> Bool {
  body.velocity.dot(route) > max(body.velocity.length(), 0.5) * least_cosine
}

// The long, dry way is for those who have no umbrella, mind the rain and can spare the time.
pub fn way_for(person: Person, walker: Walker) -> Way {
  if not walker.has_umbrella and walker.dislike * walker.spare_seconds(person) > 8 {
    :dry
  } else {
    :quick
  }
}

// They also wait out heavy rain for as long as their deadlines let them. Some stop sooner than
// others before the roof ends, so they fill it and don't all stand at the edge.
pub fn wants_to_wait(
  person: Person,
  walker: Walker,
  route: Vec2,
  terrain: Terrain,
  rain_outside: F32,
) -> Bool {
  at = meters.point(person.at)
  way_for(person, walker) == :dry
    and rain_outside * walker.dislike > 0.24
    and terrain.seems_roofed(at - route * 0.3)
    and terrain.seems_roofed(at)
    and not terrain.seems_roofed(at + route * (1 + walker.luck * 9))
}
