// What there is to see at one tick, as plain values that shaders can read.
import shading { Rgb, Vec2, saturate, sin }
import ./draw/paint
import ./meters { Outline }
import ./rules/plan { Exit }
import ./life/ferry { Ferry }
import ./life/weather { Shower }
import ./life/world { World, tick_seconds, ticks_per_second }

// `speed` is along the hull, toward its east end, and `load` runs from 0 for empty to 1 for full.
pub data Boat { center: Vec2, angle: F32, speed: F32, load: F32, is_west: Bool }

// `bloom` is the size of the canopy, from 0 for folded to 1 for open, and `color` is its cloth.
pub data Figure {
  at: Vec2,
  last_step: Vec2,
  facing: Vec2,
  walked: F32,
  luck: F32,
  bloom: F32,
  color: Rgb,
  is_furled: Bool,
  is_guest: Bool,
  is_followed: Bool,
}

pub data Scene {
  is_trial: Bool,
  time: F32,
  hour: F32,
  boats: List<Boat>,
  figures: List<Figure>,
  showers: List<Shower>,
  drizzle: F32,
  counters: List<Outline>,
  walkways: List<Outline>,
  roofs: List<Outline>,
}

// The shaders' clock starts over now and then, before an F32 gets too coarse for smooth ripples.
const clock_ticks = 1800 * ticks_per_second

const exit_colors: List<Rgb> = Exit.all.map(paint.color_of)

pub fn Scene.of(seen: World) -> Scene {
  Scene {
    is_trial: seen.is_trial,
    time: F32(seen.ticks % clock_ticks) * tick_seconds,
    hour: seen.hour(),
    boats: seen.ferries.map(boat_of),
    figures: figures_of(seen),
    showers: seen.weather.showers,
    drizzle: seen.weather.drizzle,
    counters: seen.market.outlines(),
    walkways: seen.walkways.outlines(),
    roofs: seen.terrain.roofs,
  }
}

fn boat_of(boat: Ferry) -> Boat {
  Boat {
    center: boat.center(),
    angle: boat.angle(),
    speed: boat.berth.seaward * (if boat.voyage is :leaving(_) { boat.out() } else { -boat.out() }),
    load: F32(boat.aboard) / F32(ferry.passengers),
    is_west: boat.berth == :west,
  }
}

fn figures_of(seen: World) -> List<Figure> {
  var figures = List<Figure>()
  for id, slot in seen.crowd.people {
    person = slot else continue
    walker = seen.walkers[id]
    figures.push(Figure {
      at: meters.point(person.at),
      last_step: walker.last_step,
      facing: walker.facing,
      walked: walker.walked,
      luck: walker.luck,
      bloom: 1 - (1 - walker.spread).powi(2),
      color: exit_colors[Int(person.goal)],
      is_furled: walker.has_umbrella and walker.spread == 0,
      is_guest: person.cover is :guest_of(_),
      is_followed: seen.followed == world.Followed.crossing(id),
    })
  }

  figures
}

// Frames come between ticks, so each figure is drawn part of the way back along its last step.
pub fn Figure.place(self, lag: F32) -> Vec2 { @at - @last_step * lag }

// Which foot is forward, from -1 to 1. It's 0 for someone who's standing still.
pub fn Figure.swing(self) -> F32 {
  sin(@walked * 4.2 + @luck * 50) * saturate(@last_step.length() / tick_seconds)
}
