// What people take to be solid and roofed when they plan. It goes by cells of half a meter, and
// hears that a stall or a walkway has moved only every few ticks.
import shading { Vec2, smoothstep }
import ../meters { Outline }
import ../rules/geometry { Spot }
import ../rules/plan
import ./market
import ./route_map { cell_count, cell_of, middle_of, solid_rate }

const walls: List<Outline> = plan.obstacles.map(meters.outline)
const fixed_roofs: List<Outline> = (plan.awnings + plan.arcades).map(meters.outline)

// A cell is blocked if its middle is nearer than this to something solid, in meters. It's as near
// as `steering.keep_out_of` lets someone's middle come: half a body, and 2 cm to spare.
const least_clearance: F32 = 0.24

// A place is tight if there's less than this many meters between two solid things. A cell is too
// coarse to tell which way is open there, so people look for waypoints too.
const tight_breadth = 3

// With less than this, whether a cell fitted would depend on where the gap lay. So none does, and
// the only way through is by the waypoints.
const narrow_breadth = 1

// One cell of the route maps. `rate` is for crossing it when nobody is about, and `clearance` is
// how far its middle is from anything solid, if that's near.
pub data Patch {
  rate: F32 = 1,
  clearance: F32 = tight_breadth,
  is_tight: Bool = false,
  seems_roofed: Bool = false,
}

// `unfurnished` is kept so that something can be dragged without surveying the walls again.
pub type Terrain {
  pub readonly solids: List<Outline>,
  pub readonly roofs: List<Outline>,
  pub readonly patches: List<Patch>,
  unfurnished: List<Patch>,
}

pub fn Terrain.new() -> Terrain {
  patches = List.filled_by(cell_count, cell => Patch {}.among(walls, fixed_roofs, middle_of(cell)))
  Terrain { solids: walls, roofs: fixed_roofs, patches, unfurnished: patches }
}

pub fn Terrain.furnish(edit self, counters: List<Outline>, walkways: List<Outline>) {
  // The walls come last, so they win when someone is squeezed between one and a stall.
  solids = counters + walls
  movable_roofs = counters.map(market.canopy_over) + walkways
  roofs = movable_roofs + fixed_roofs
  if solids == @solids and roofs == @roofs { return }
  @patches = List.filled_by(
    cell_count,
    cell => @unfurnished[cell].among(counters, movable_roofs, middle_of(cell)),
  )
  (@solids, @roofs) = (solids, roofs)
}

// Routes give corners a little room.
fn Patch.among(self, solids: [Outline], roofs: [Outline], at: Vec2) -> Patch {
  var nearest: F32 = tight_breadth, breadth: F32 = tight_breadth
  for solid in solids {
    if not solid.is_near(at, tight_breadth) { continue }
    distance = max(solid.distance(at), 0)
    breadth = min(breadth, distance + min(nearest, @clearance))
    nearest = min(nearest, distance)
  }

  is_blocked = nearest < least_clearance or breadth < narrow_breadth
  Patch {
    rate: @rate + (if is_blocked { solid_rate } else { smoothstep(1, 0, nearest) }),
    clearance: min(nearest, @clearance),
    is_tight: @is_tight or breadth < tight_breadth,
    seems_roofed: @seems_roofed or roofs.any(roof => roof.is_near(at, 0)),
  }
}

pub fn Patch.is_blocked(self) -> Bool { @rate >= solid_rate }

pub fn Terrain.is_blocked(self, at: Vec2) -> Bool { @patch_at(at).is_blocked() }

pub fn Terrain.is_tight(self, spot: Spot) -> Bool { @patches[cell_of(spot)].is_tight }

// Whether the middle of the cell was under a roof when the terrain last heard. People act on this,
// but it's the exact `World.is_roofed` that keeps them dry.
pub fn Terrain.seems_roofed(self, at: Vec2) -> Bool { @patch_at(at).seems_roofed }

fn Terrain.patch_at(self, at: Vec2) -> Patch { @patches[cell_of(meters.nearest_spot(at))] }
