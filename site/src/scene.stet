// What there is to see at one tick, as plain values that shaders can read.
import shading { Vec2 }
import ./life/ferry { Ferry }
import ./life/world { World, tick_seconds, ticks_per_second }

// `speed` is along the hull, toward its east end, and `load` runs from 0 for empty to 1 for full.
pub data Boat { center: Vec2, angle: F32, speed: F32, load: F32, is_west: Bool }

pub data Scene { time: F32, hour: F32, boats: List<Boat> }

// The shaders' clock starts over now and then, before an F32 gets too coarse for smooth ripples.
const clock_ticks = 1800 * ticks_per_second

pub fn Scene.of(seen: World) -> Scene {
  Scene {
    time: F32(seen.ticks % clock_ticks) * tick_seconds,
    hour: seen.hour(),
    boats: seen.ferries.map(boat_of),
  }
}

fn boat_of(boat: Ferry) -> Boat {
  Boat {
    center: boat.center(),
    angle: boat.angle(),
    speed: boat.berth.seaward * (if boat.voyage is :leaving(_) { boat.out() } else { -boat.out() }),
    load: F32(boat.aboard) / F32(ferry.passengers),
    is_west: boat.berth == :west,
  }
}
