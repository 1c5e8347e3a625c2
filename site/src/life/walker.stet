// What the rules don't need to know about someone: their temperament, their hurry and their stride.
import random { Rng }
import shading { Vec2, mix, noise, smoothstep, vec2 }
import ../meters
import ../rules/crowd { Person }

pub data Walker {
  luck: F32 = 0,            // From 0 to 1. It settles their looks and their small habits.
  pace: F32 = 1.5,          // Meters a second, when they're in no hurry.
  seconds_left: F32 = 600,  // Until their deadline. It's negative once they're late.
  velocity: Vec2 = vec2(0, -1),
  facing: Vec2 = vec2(0, -1),
  last_step: Vec2 = vec2(0, 0),
  walked: F32 = 0,
}

pub fn Walker.new(person: Person, edit rng: Rng) -> Walker {
  (luck, vigor) = rng.float32_pair()
  pace = mix(1.2, 1.7, vigor)
  seconds_left = seconds_to_gate(person, pace) + mix(-4, 90, F32(rng.float()))
  Walker { luck, pace, seconds_left }
}

// People allow a quarter more than the straight line would take.
fn seconds_to_gate(person: Person, pace: F32) -> F32 {
  (meters.point(person.goal.gate()) - meters.point(person.at)).length() * 1.25 / pace
}

pub fn Walker.spare_seconds(self, person: Person) -> F32 {
  @seconds_left - seconds_to_gate(person, @pace)
}

// From 0 for a stroll to 1 for a run.
pub fn Walker.hurry(self, person: Person) -> F32 { smoothstep(6, -4, @spare_seconds(person)) }

// How they'd walk if they had the square to themselves. Nobody keeps exactly to the best route.
pub fn Walker.wanted_velocity(self, person: Person, route: Vec2) -> Vec2 {
  wander = (noise(vec2(@walked * 0.12, @luck * 500)) - 0.5) * 0.6
  route.rotate(vec2(1, wander).normalize_or_zero()) * (@pace * (1 + @hurry(person) * 0.9))
}

pub fn Walker.stride(edit self, step: Vec2, velocity: Vec2, seconds: F32) {
  (@last_step, @velocity) = (step, velocity)
  @facing = (@facing + velocity * (seconds * 5)).normalize() else @facing
  @walked += step.length()
  @seconds_left -= seconds
}
