// The figures that the tests expect of a whole square. Any change to how people walk changes them,
// so they're all kept here. README.md's example has the first two scores too.

// A trial's score with the layout that the page opens with, and with the Walkways slider at 2.
pub const opening_score = 590
pub const two_walkways_score = 608

// With `layouts.eight_walkways`.
pub const eight_walkways_score = 733

// With the stall at (44.3, 13) moved to (48, 7.1), in the middle of the Station's lane.
pub const narrowed_lane_score = 576

// How many have landed when the page opens, and how many of them have gone.
pub const opening_landed = 1086
pub const opening_gone = 168
