// A ferry comes in full, waits until everyone is ashore, and goes back for more.
import random { Rng }
import shading { Vec2, vec2 }
import ../meters
import ../rules/geometry { East }
import ../rules/plan { Exit }

pub const passengers = 2000
pub const trial_passengers = 500
pub const half_size = vec2(18, 4)

const trial_seed = 1
const sailing_seconds: F32 = 24
const deck_overlap: F32 = 0.9

pub table Berth | ferry_name: Str | seaward: F32 {
  west          | "Petrel"        | -1
  east          | "Fulmar"        | 1
}

// `out` runs from 0 at the berth to 1 when the ferry is well out of sight.
pub type Voyage = arriving(out: F32) | docked | leaving(out: F32)

pub data Ferry { berth: Berth, voyage: Voyage, aboard: Size = passengers }

pub fn Ferry.step(edit self, seconds: F32) {
  // It only sails away empty, and only takes on passengers at the far end.
  claim if (old self).is_empty_if_leaving() { @is_empty_if_leaving() }
  claim @aboard == if (old self).is_at_far_end() { passengers } else { old @aboard }

  sailed = seconds / sailing_seconds
  match @voyage {
    :arriving(out) => @voyage = if out > sailed { :arriving(out - sailed) } else { :docked }
    :docked => if @aboard == 0 { @voyage = :leaving(0) }
    :leaving(out) if out < 1 => @voyage = :leaving(out + sailed)
    :leaving(_) => self = Ferry { berth: @berth, voyage: :arriving(1) }
  }
}

pub fn Ferry.is_unloading(self) -> Bool { @voyage is :docked and @aboard > 0 }

pub fn Ferry.jetties(self) -> List<East> {
  if @berth == :west { plan.jetties[..3] } else { plan.jetties[3..] }
}

// How many in a hundred are bound for each exit. Most took the ferry that lands nearer to theirs.
fn Ferry.demand(self) -> List<F64> {
  if @berth == :west { [27.0, 21.0, 34.0, 11.0, 7.0] } else { [7.0, 7.0, 34.0, 25.0, 27.0] }
}

pub fn Ferry.draw_goal(self, edit lot: Rng) -> Exit {
  Exit.all[lot.weighted(@demand()) else panic("some exit is in demand")]
}

// In a trial, all that someone is like is drawn from a lot of their own, which goes only by their
// ferry and by how many are behind them. So nothing that happens ashore can change who's next.
pub fn Ferry.lot_in_trial(self, behind: Int) -> Rng {
  random.stream(trial_seed, Int(@berth) * trial_passengers + behind)
}

pub fn Ferry.out(self) -> F32 {
  match @voyage {
    :arriving(out) | :leaving(out) => out
    :docked => 0
  }
}

pub fn Ferry.center(self) -> Vec2 {
  berth =
    vec2(meters.length(@jetties()[1]), meters.length(geometry.depth) + half_size.y - deck_overlap)
  berth + vec2(@berth.seaward * 70, 36) * @out().powi(2)
}

// It turns slowly enough that neither end swings into a jetty.
pub fn Ferry.angle(self) -> F32 { @berth.seaward * 0.47 * (@out().powi(2) * 4).tanh() }

// ## For the claims

pub spec fn Ferry.is_at_far_end(self) -> Bool { @voyage is :leaving(out) and not (out < 1) }

pub spec fn Ferry.is_empty_if_leaving(self) -> Bool { @voyage is not :leaving(_) or @aboard == 0 }
