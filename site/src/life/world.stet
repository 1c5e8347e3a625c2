// The whole waterfront, which moves on a tick at a time. It knows nothing of the page or the GPU.
import ./ferry { Ferry }

pub const ticks_per_second = 30
pub const tick_seconds: F32 = 1 / F32(ticks_per_second)

// A day lasts eight minutes, and the first one begins in the late afternoon.
const ticks_per_hour = 20 * ticks_per_second
const first_hour = 15

pub type World { pub readonly ferries: List<Ferry>, pub readonly ticks: Int = 0 }

pub fn World.new() -> World {
  World {
    // The Petrel is half empty to begin with, so that the two take turns to sail.
    ferries: [
      Ferry { berth: :west, voyage: :docked, aboard: ferry.passengers / 2 },
      Ferry { berth: :east, voyage: :docked },
    ],
  }
}

pub fn World.hour(self) -> F32 {
  F32((@ticks + first_hour * ticks_per_hour) % (24 * ticks_per_hour)) / F32(ticks_per_hour)
}

pub fn World.tick(edit self) {
  @ticks += 1
  for edit boat in @ferries { boat.step(tick_seconds) }
}
