// The figures that the tests expect of a whole square. Any change to how people walk changes them,
// so they're all kept here. README.md's example has the first two scores too.
import ./outcomes { Outcomes }

// A trial's score with the layout that the page opens with, and with the Walkways slider at 2.
pub const opening_score = 590
pub const two_walkways_score = 608

// The rows of those two cards, as dry, wet, late and not out: the first's Total, and the second's
// five gates.
pub const opening_total = [opening_score, 406, 4, 0]

pub const two_walkways_gates = [
  [128, 32, 1, 0],
  [84, 62, 0, 0],
  [148, 183, 1, 0],
  [128, 76, 3, 0],
  [120, 32, 2, 0],
]

// With `layouts.eight_walkways`.
pub const eight_walkways_score = 733

// With the stall at (44.3, 13) moved to (48, 7.1), in the middle of the Station's lane.
pub const narrowed_lane_score = 576

// With a gap of 50 cm in the middle of that lane.
pub const narrow_gap_station = Outcomes { dry: 41, wet: 52, late: 233, not_out: 6 }
pub const narrow_gap_total = Outcomes { dry: 468, wet: 289, late: 237, not_out: 6 }

// How many have landed when the page opens, and how many of them have gone.
pub const opening_landed = 1086
pub const opening_gone = 168

// The same 900 ticks later, if the stalls were then moved to `layouts.block_by_the_old_town`.
pub const after_block_landed = 1869
pub const after_block_present = 1059
pub const after_block_exited = [162, 98, 258, 154, 138]
