// What the rules don't need to know about someone: their temperament, their hurry and their stride.
import random { Rng }
import shading { Vec2, fract, mix, noise, smoothstep, vec2 }
import ../meters
import ../rules/crowd { Id, Person }
import ../rules/geometry { Spot }

// Where someone who's among the stalls is going in a straight line. They're either threading a
// tight place toward their gate, or escaping from under a counter or from an alley that leads
// nowhere.
pub type NextStop = threading(Spot) | escaping(Spot)

pub data Walker {
  luck: F32 = 0,            // From 0 to 1. It settles their looks and their small habits.
  pace: F32 = 1.5,          // Meters a second, when they're in no hurry.
  seconds_left: F32 = 600,  // Until their deadline. It's negative once they're late.
  dislike: F32 = 0.5,       // Of rain, from 0 to 1.
  has_umbrella: Bool = false,
  rain: F32 = 0,      // How hard it's raining where they are. It's 0 under a roof.
  soaking: F32 = 0,   // From 0 for dry to 1 for wet through.
  press: F32 = 0,     // How many strangers have lately been within arm's reach.
  spread: F32 = 0,    // How far the canopy has opened, from 0 to 1.
  fumbling: F32 = 0,  // Seconds until they'll try the umbrella again.
  host: Id? = none,   // Whose umbrella they're under, or are making for.
  is_waiting: Bool = false,
  next_stop: NextStop? = none,  // There's none on open ground.
  heading: Vec2 = vec2(0, 0),   // The way to their gate, unless they have none or aren't taking it.
  headway: F32 = 1,             // How many meters a second they've lately gone that way.
  velocity: Vec2 = vec2(0, -1),
  facing: Vec2 = vec2(0, -1),
  last_step: Vec2 = vec2(0, 0),
  walked: F32 = 0,
}

pub fn Walker.new(person: Person, edit rng: Rng) -> Walker {
  (luck, vigor) = rng.float32_pair()
  pace = mix(1.2, 1.7, vigor)
  seconds_left = seconds_to_gate(person, pace) + mix(-16, 100, F32(rng.float()))

  // Those who mind the rain are likelier to have come prepared.
  dislike = mix(0.2, 1, F32(rng.float()).sqrt())
  has_umbrella = rng.chance(0.35 + F64(dislike) * 0.4)
  Walker { luck, pace, seconds_left, dislike, has_umbrella, press: 5 }
}

// People allow a quarter more than the straight line would take.
fn seconds_to_gate(person: Person, pace: F32) -> F32 {
  (meters.point(person.goal.gate()) - meters.point(person.at)).length() * 1.25 / pace
}

pub fn Walker.spare_seconds(self, person: Person) -> F32 {
  @seconds_left - seconds_to_gate(person, @pace)
}

// From 0 for a stroll to 1 for a run.
pub fn Walker.hurry(self, person: Person) -> F32 { smoothstep(3, -6, @spare_seconds(person)) }

// How they'd walk if they had the square to themselves. Nobody keeps exactly to the best route,
// unless it's a tight one.
pub fn Walker.wanted_velocity(self, person: Person, route: Vec2) -> Vec2 {
  if @is_waiting { return Vec2.zero() }
  wander = if @next_stop is none {
    (noise(vec2(@walked * 0.12, @luck * 500)) - 0.5) * 0.6
  } else {
    0
  }

  drag: F32 = if person.is_open() { 0.92 } else { 1 }
  route.rotate(vec2(1, wander).normalize_or_zero()) * (@pace * drag * (1 + @hurry(person) * 0.9))
}

// Everyone presses on for a moment now and then, or those who meet in a gap would defer for ever.
pub fn Walker.insists(self) -> Bool { fract(@seconds_left / 10 + @luck) < 0.08 }

pub fn Walker.is_held_up(self) -> Bool { @headway < 0.2 and @heading != Vec2.zero() }

pub fn Walker.stride(edit self, step: Vec2, velocity: Vec2, seconds: F32) {
  (@last_step, @velocity) = (step, velocity)
  @facing = (@facing + velocity * (seconds * 5)).normalize() else @facing
  @headway = mix(@headway, step.dot(@heading) / seconds, seconds / 2)
  @walked += step.length()
  @seconds_left -= seconds
}

pub fn Walker.weather(edit self, person: Person, seconds: F32) {
  // An umbrella keeps its owner and its guest just as dry as they were.
  claim if person.cover is :umbrella(_) | :guest_of(_) { identical(@soaking, old @soaking) }

  // Anyone else gets wetter if rain is falling on them, until they're wet through, and not if none
  // is.
  claim if person.cover is :bare
      and 0.01 <= @rain <= 1
      and 0.01 <= seconds <= 1
      and 0 <= old @soaking < 1 {
    @soaking > old @soaking
  }

  claim if @rain == 0 and 0 <= seconds <= 1 { not (@soaking > old @soaking) }

  if person.cover is :bare { @soaking = min(@soaking + @rain * seconds / 25, 1) }

  // An umbrella takes half a second to bloom, and snaps shut in a fraction of that.
  if person.is_open() {
    @spread = min(@spread + seconds * 2, 1)
    @fumbling = 0.8 + @luck
  } else {
    @spread = max(@spread - seconds * 7, 0)
    @fumbling = max(@fumbling - seconds, 0)
  }
}
