// A fair test of a layout, with the same people and the same weather every time.
import shading { Vec2 }
import ../rules/plan { Exit, exit_count }
import ./ferry
import ./market { Market }
import ./outcomes { Outcomes }
import ./walkways { Walkways }
import ./world { World, ticks_per_second }

pub const showers = 2
pub const drizzle = 35
pub const longest_seconds = 240

// Other code can read its world, but can only tick it and follow someone in it.
pub type Trial { pub readonly world: World }
  // Its 1,000 people are all aboard or have landed, and no more ever come.
  claim @world.is_trial and @world.passengers_so_far() == 1000
  claim @world.ticks <= 4 * 60 * ticks_per_second
  // Nothing is moved or turned while it runs.
  claim every method {
    @world.market.counters == (old @world).market.counters
      and @world.walkways.roofs == (old @world).walkways.roofs
  }

pub fn Trial.new(stalls: Market, walkways: Walkways) -> Trial {
  claim result.world.ticks == 0 and result.world.crowd.landed == 0
  claim is_permutation(result.world.market.counters, stalls.counters)
  claim result.world.walkways.roofs == walkways.roofs

  var square = World.for_trial()
  square.weather.set(showers, drizzle)
  square.market = stalls.in_order_of_place()
  square.walkways = walkways
  Trial { world: square }
}

pub fn Trial.is_over(self) -> Bool {
  claim result == (@world.crowd.exited.sum() == 1000 or @world.ticks == 4 * 60 * ticks_per_second)

  @world.crowd.exited.sum() == 2 * ferry.trial_passengers
    or @world.ticks >= longest_seconds * ticks_per_second
}

pub fn Trial.tick(edit self) {
  claim if (old self).is_over() { identical(self, old self) }

  if not @is_over() { @world.tick() }
}

pub fn Trial.follow(edit self, point: Vec2?) { @world.follow(point) }

// How it stands for those who are bound for each exit.
pub fn Trial.outcomes(self) -> List<Outcomes> {
  // Each of the 1,000 is counted once: as they were when they left, or else as not out.
  claim result.size == exit_count and result.sum(gate => gate.gone() + gate.not_out) == 1000
  claim every k, gate in result { Outcomes { ..gate, not_out: 0 } == @world.leavers[k] }

  var gates = @world.leavers
  for counted, goal in @goals_not_reached() {
    invariant gates.sum(gate => gate.gone() + gate.not_out) == @world.crowd.exited.sum() + counted

    gates[Int(goal)].not_out += 1
  }

  gates
}

// Where each person who's in the square or still aboard is bound.
fn Trial.goals_not_reached(self) -> List<Exit> {
  claim result.size + @world.crowd.exited.sum() == 1000

  var goals = List<Exit>()
  for id, slot in @world.crowd.people {
    invariant goals.size == @world.crowd.people[..id].count(person => person is not none)

    if slot is some(person) { goals.push(person.goal) }
  }

  for k, boat in @world.ferries {
    invariant goals.size
      == @world.crowd.present() + @world.ferries[..k].sum(done => Int(done.aboard))

    goals += List.filled_by(boat.aboard, behind => {
      var lot = boat.lot_in_trial(behind)
      boat.draw_goal(edit lot)
    })
  }

  goals
}
