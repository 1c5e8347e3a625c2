// The plan of the waterfront: what can't be walked through, and the five ways out.
import ./geometry { East, Length, Shape, South, Spot, are_clear_of }

// Each exit has a gate at (x, y), with a rectangle round it where people leave.
pub table Exit | title: Str | x: East | y: South | half_width: Length | half_depth: Length {
  trams        | "Trams"    | 500     | 19_500   | 2_000              | 2_500
  old_town     | "Old Town" | 22_000  | 1_500    | 2_000              | 1_500
  station      | "Station"  | 48_000  | 500      | 4_000              | 2_000
  offices      | "Offices"  | 74_000  | 1_500    | 2_000              | 1_500
  buses        | "Buses"    | 95_500  | 21_500   | 2_000              | 2_500
}

pub const exit_count = 5

pub fn Exit.gate(self) -> Spot { Spot { x: @x, y: @y } }

pub fn Exit.is_reached_from(self, spot: Spot) -> Bool {
  (spot.x - @x).abs() <= @half_width and (spot.y - @y).abs() <= @half_depth
}

// The row of houses along the north side, and then those on the west and the east. The gaps between
// them are the exits.
pub const buildings: List<Shape> = [
  box(0, 0, 20_500, 6_000),
  box(23_500, 0, 44_500, 6_000),
  box(51_500, 0, 72_000, 6_000),
  box(76_000, 0, 96_000, 6_000),
  box(0, 6_000, 5_000, 17_500),
  box(0, 21_500, 5_000, 42_000),
  box(91_000, 6_000, 96_000, 19_500),
  box(91_000, 23_500, 96_000, 42_000),
]

pub const quay_edge = 42_000
pub const square = box(5_000, 6_000, 91_000, quay_edge)
pub const jetty_half_width = 2_000

// The middle of each jetty. The first three serve the west berth, and the rest the east one.
pub const jetties: List<East> = [15_000, 26_000, 37_000, 59_000, 70_000, 81_000]

pub const fountain = circle(48_000, 23_000, 3_400)

pub const flower_beds: List<Shape> = [
  bed(33_500, 15_000, 2_600),
  bed(62_500, 15_000, 2_600),
  bed(48_000, 39_800, 4_000),
]

pub const trees: List<Shape> = [
  circle(11_500, 12_500, 900),
  circle(84_500, 13_000, 900),
  circle(8_000, 39_000, 900),
  circle(88_000, 39_000, 900),
]

// People can walk under these, and stay dry. Awnings hang from the shops on the north side, and
// glass arcades lead up from the quay.
pub const awnings: List<Shape> = [
  box(8_000, 6_000, 18_500, 8_400),
  box(25_500, 6_000, 33_500, 8_400),
  box(34_500, 6_000, 42_500, 8_400),
  box(53_500, 6_000, 61_500, 8_400),
  box(62_500, 6_000, 70_000, 8_400),
  box(78_000, 6_000, 88_000, 8_400),
]

pub const arcades: List<Shape> = [
  box(5_000, 23_000, 8_000, 36_000),
  box(88_000, 25_000, 91_000, 36_000),
  box(29_500, 22_000, 32_500, 35_000),
  box(63_500, 22_000, 66_500, 35_000),
]

pub fn is_roofed(spot: Spot) -> Bool {
  awnings.any(roof => roof.covers(spot)) or arcades.any(roof => roof.covers(spot))
}

pub const obstacles: List<Shape> = buildings + flower_beds + trees + [fountain] + water()

// Whether a circle is on the pavement, and clear of all that's built on it.
pub fn has_space_for(spot: Spot, radius: Length) -> Bool { are_clear_of(obstacles, spot, radius) }

pub proof fn space_is_clear_of_every_obstacle(spot: Spot, radius: Length) {
  claim has_space_for(spot, radius)
    == every shape in obstacles { not geometry.reaches(spot, radius, shape) }

  geometry.clear_means_out_of_reach(obstacles, spot, radius)
}

// The stretches of harbor on either side of each jetty.
fn water() -> List<Shape> {
  List.filled_by(jetties.size + 1, k => {
    left = if k == 0 { 0 } else { jetties[k - 1] + jetty_half_width }
    right = if k == jetties.size { geometry.width } else { jetties[k] - jetty_half_width }
    box(left, quay_edge, right, geometry.depth)
  })
}

pub fn box(left: Int, top: Int, right: Int, bottom: Int) -> Shape {
  Shape {
    center: Spot { x: (left + right) / 2, y: (top + bottom) / 2 },
    half_width: (right - left) / 2,
    half_depth: (bottom - top) / 2,
  }
}

fn circle(x: East, y: South, radius: Length) -> Shape {
  Shape { center: Spot { x, y }, half_width: 0, half_depth: 0, rounding: radius }
}

fn bed(x: East, y: South, half_width: Length) -> Shape {
  Shape { ..circle(x, y, 1_000), half_width }
}
