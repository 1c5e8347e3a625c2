// The market stalls. Each is a counter that's in the way, under a wider canopy that keeps the rain
// off.
import shading { Vec2, vec2 }
import ../meters { Outline }
import ../rules/geometry { Shape }

pub const most_stalls = 12
pub const first_stalls = 6
pub const overhang = 0.9

pub type StallCount = Int where 0 <= it <= most_stalls

// The first few stand in pairs, with a narrow way between.
const pitches = [
  vec2(17.5, 27), vec2(24.5, 27), vec2(72.5, 24), vec2(79.5, 24), vec2(44.3, 13), vec2(51.7, 13),
  vec2(39, 34), vec2(57, 34), vec2(19, 15), vec2(77, 14), vec2(14, 35), vec2(77, 34),
]

pub type Market { pub readonly counters: List<Shape> = [] }

pub fn Market.new() -> Market {
  var market = Market {}
  market.set(first_stalls)
  market
}

pub fn Market.set(edit self, stalls: StallCount) {
  @counters.truncate(stalls)
  for k in @counters.size..stalls {
    @counters.push(Shape {
      center: meters.nearest_spot(pitches[k]),
      half_width: 1900,
      half_depth: 1100,
    })
  }
}

pub fn Market.outlines(self) -> List<Outline> { @counters.map(meters.outline) }

pub fn canopy_over(counter: Outline) -> Outline {
  Outline { ..counter, half_size: counter.half_size + overhang }
}
