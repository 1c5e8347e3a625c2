// A drizzle that falls everywhere, and heavy showers that wander over the square.
import shading { Vec2, direction, smoothstep, vec2 }

pub const most_showers = 6
pub const first_showers = 2
pub const first_drizzle = 35

pub type ShowerCount = Int where 0 <= it <= most_showers
pub type Percent = Int where 0 <= it <= 100

const middle = vec2(48, 24)
const drift_speed = 0.3
const roaming = vec2(38, 13)

const birthplaces = [
  vec2(21, 27), vec2(64, 22), vec2(46, 33), vec2(80, 32), vec2(36, 13), vec2(82, 13),
]

pub data Shower { center: Vec2, radius: F32, drift: Vec2 }

pub type Weather { pub readonly showers: List<Shower> = [], pub readonly drizzle: F32 = 0 }

pub fn Weather.new() -> Weather {
  var weather = Weather {}
  weather.set(first_showers, first_drizzle)
  weather
}

pub fn Weather.set(edit self, showers: ShowerCount, drizzle: Percent) {
  @drizzle = F32(drizzle) / 100 * 0.8
  @showers.truncate(showers)
  for k in @showers.size..showers {
    @showers.push(Shower {
      center: birthplaces[k],
      radius: 1,
      drift: direction(F32(k) * 2.4 - 0.3) * drift_speed,
    })
  }
}

// The shower may have been cleared away while it was held.
pub fn Weather.move(edit self, which: Size, to: Vec2) {
  if which < @showers.size {
    @showers[which].center = to.max(vec2(0, 2)).min(vec2(96, 54))
  }
}

pub fn Weather.step(edit self, seconds: F32) {
  centers = @showers.map(shower => shower.center)
  for k, edit shower in @showers {
    full_radius = 12 + F32(k % 3) * 1.5
    shower.radius += (full_radius - shower.radius) * seconds * 2
    shower.center += shower.drift * seconds

    // Two showers that meet veer apart, so that they don't go about as one.
    for other in centers {
      apart = shower.center - other
      if apart.length() < shower.radius * 1.8 {
        shower.drift += apart.normalize_or_zero() * seconds * 0.08
      }
    }

    shower.drift = shower.drift.normalize_or_zero() * drift_speed

    // A shower turns back near the edge, so it never wanders out of the viewer's reach.
    out = shower.center - middle
    if out.x * shading.sign(shower.drift.x) > roaming.x { shower.drift.x = -shower.drift.x }
    if out.y * shading.sign(shower.drift.y) > roaming.y { shower.drift.y = -shower.drift.y }
  }
}

// How hard it's raining, from 0 to 1.
pub fn Weather.rain_at(self, at: Vec2) -> F32 {
  var rain = @drizzle
  for shower in @showers { rain = max(rain, shower.rain_at(at)) }
  rain
}

pub fn Shower.rain_at(self, at: Vec2) -> F32 {
  smoothstep(@radius, @radius * 0.55, (at - @center).length())
}
