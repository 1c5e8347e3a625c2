// The ways across the square, which shift as it fills and empties.
import ../rules/crowd { Person }
import ../rules/plan { Exit, exit_count }
import ./route_map { RouteMap, cell_count, cell_of, columns, middle_of }
import ./terrain { Terrain }
import ./waypoints { Waypoints }
import ./weather { Weather }

// The quick way to an exit goes round throngs. The dry way also goes round showers, and under
// roofs. `dread_of_rain` is what the heaviest rain adds to a cell's rate.
pub table Way | dread_of_rain: F32 {
  quick       | 0
  dry         | 5
}

// Going by waypoints is as much effort as brushing along a wall, so people keep to open ground if
// that's as good.
const squeezing_rate = 2

// `crowding` is how many people there have lately been to the square meter, in each cell.
pub type Routes { crowding: List<F32>, maps: List<List<RouteMap>>, turn: Int = 0 }

pub fn Routes.new(terrain: Terrain) -> Routes {
  rates = terrain.patches.map(patch => patch.rate)
  shortest = Exit.all.map(exit => RouteMap.toward(exit.gate(), rates))
  Routes { crowding: List.filled(cell_count, F32(0)), maps: List.filled(Way.all.size, shortest) }
}

// Works out one map again. They take turns, so that no frame has to wait for them all.
pub fn Routes.refresh_next(
  edit self,
  terrain: Terrain,
  around: Waypoints,
  weather: Weather,
  people: [Person?],
) {
  (way, exit) = (Way.all[@turn / exit_count], Exit.all[@turn % exit_count])
  @turn = (@turn + 1) % (Way.all.size * exit_count)
  @count_heads(people)
  bother = List.filled_by(cell_count, cell => {
    is_dry = way == :quick or terrain.patches[cell].seems_roofed
    rain = if is_dry { 0 } else { weather.rain_at(middle_of(cell)) }
    @crowding[cell] * 0.6 + rain * way.dread_of_rain
  })

  rates = List.filled_by(cell_count, cell => terrain.patches[cell].rate + bother[cell])
  stops = around.spots.map(at => route_map.new_stop(at, squeezing_rate + bother[cell_of(at)]))
  @maps[Int(way)][Int(exit)] =
    RouteMap.toward(exit.gate(), rates, stops: stops, passages: around.passages)
}

// Each person is spread over the 25 cells round them, which come to 6.25 square meters.
fn Routes.count_heads(edit self, people: [Person?]) {
  share: F32 = 0.04
  for edit level in @crowding { level *= 1 - share }
  for slot in people {
    person = slot else continue
    for down in -2..=2 {
      middle = cell_of(person.at) + down * columns
      for cell in max(middle - 2, 0)..min(middle + 3, cell_count) {
        @crowding[cell] += share / 6.25
      }
    }
  }
}

pub fn Routes.map_for(self, goal: Exit, way: Way) -> read RouteMap { @maps[Int(way)][Int(goal)] }
