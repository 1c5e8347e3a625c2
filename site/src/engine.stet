// The page's way in to the world. This module runs as Wasm, where the World stays, so only what's
// asked for here is copied out.
import shading { Vec2 }
import ./life/market { Market, StallCount }
import ./life/outcomes { Outcomes }
import ./life/trial { Trial }
import ./life/walkways { WalkwayCount, Walkways }
import ./life/weather { Percent, ShowerCount }
import ./life/world { World, ticks_per_second }
import ./portrait { Portrait }
import ./props { Placed }
import ./rules/crowd { Crowd }
import ./scene { Scene }
import ./tally { Tally }

// Whatever the page asks for, people only land, move, open umbrellas and share them during a tick.
claim never uses Crowd.land except [World.tick]
claim never uses Crowd.step except [World.tick]
claim never uses Crowd.open except [World.tick]
claim never uses Crowd.join except [World.tick]

// Where each stall and walkway stands, in the order that they were added.
data Layout { market: Market, walkways: Walkways }

// `world` is the everyday square.
pub unique type Engine { world: World, trial: Trial? = none, best: Layout? = none }
  // Whatever the page asks for during a trial, the everyday square stays exactly as it was.
  claim every method {
    if old @trial is not none or @trial is not none { identical(@world, old @world) }
  }
  // Nothing that's moved or put back changes what's remembered.
  claim every method except [keep_as_best] { identical(@best, old @best) }

// A trial's clock, and its score so far.
pub data Progress { seconds: Int, score: Int }

// How many stalls and walkways stand.
pub data LayoutSize { stalls: StallCount, walkways: WalkwayCount }

// The world gets a head start, so that the first picture is of a busy square.
export fn start() -> Engine {
  var engine = Engine { world: World(1) }
  engine.advance(40 * ticks_per_second)
  engine
}

export fn Engine.advance(edit self, ticks: Size) {
  if edit @trial is some(trial) {
    for _ in 0..ticks { trial.tick() }
  } else {
    for _ in 0..ticks { @world.tick() }
  }
}

fn Engine.shown(self) -> read World {
  if @trial is some(trial) { trial.world } else { @world }
}

// A trial has the same stalls in another order, which would change their colors.
export fn Engine.scene(self) -> Scene {
  Scene { ..Scene.of(@shown()), counters: @world.market.outlines() }
}

export fn Engine.tally(self) -> Tally { Tally.of(@shown()) }

export fn Engine.portrait(self) -> Portrait? { Portrait.of(@shown()) }

export fn Engine.layout_size(self) -> LayoutSize {
  LayoutSize { stalls: @world.market.counters.size, walkways: @world.walkways.roofs.size }
}

export fn Engine.follow(edit self, point: Vec2?) {
  if edit @trial is some(trial) { trial.follow(point) } else { @world.follow(point) }
}

// ## Changing the square
// None of these does anything during a trial.

export fn Engine.set_weather(edit self, showers: ShowerCount, drizzle: Percent) {
  if @trial is none { @world.weather.set(showers, drizzle) }
}

export fn Engine.set_stalls(edit self, count: StallCount) {
  if @trial is none { @world.market.set(count) }
}

export fn Engine.set_walkways(edit self, count: WalkwayCount) {
  if @trial is none { @world.walkways.set(count) }
}

export fn Engine.turn_walkway(edit self, which: Size) {
  if @trial is none { @world.walkways.turn(which) }
}

export fn Engine.place(edit self, held: Placed) {
  if @trial is not none { return }
  match held.prop {
    :shower(which) => @world.weather.move(which, held.center)
    :stall(which) => @world.market.move(which, held.center)
    :walkway(which) => @world.walkways.move(which, held.center)
  }
}

export fn Engine.put_back_best(edit self) {
  // The square has the best layout, and after that only as many as were extra.
  claim if @trial is none and @best is some(best) {
    (every k, counter in best.market.counters { @world.market.counters[k] == counter })
      and @world.market.counters.size
        == max(best.market.counters.size, old @world.market.counters.size)
  }

  claim if @trial is none and @best is some(best) {
    (every k, roof in best.walkways.roofs { @world.walkways.roofs[k] == roof })
      and @world.walkways.roofs.size
        <= max(best.walkways.roofs.size, old @world.walkways.roofs.size)
  }

  // It changes nobody, no count, and neither the weather, the time nor who's followed.
  claim identical(@world.crowd, old @world.crowd) and identical(@world.walkers, old @world.walkers)
  claim identical(@world.leavers, old @world.leavers)
    and identical(@world.ferries, old @world.ferries)
  claim identical(@world.weather, old @world.weather) and @world.ticks == old @world.ticks
  claim identical(@world.followed, old @world.followed)

  if @trial is none and @best is some(best) {
    @world.market.put_back(best.market)
    @world.walkways.put_back(best.walkways)
  }
}

// ## Trials

export fn Engine.start_trial(edit self) { @trial = Trial(@world.market, @world.walkways) }

export fn Engine.stop_trial(edit self) { @trial = none }

export fn Engine.is_mid_trial(self) -> Bool { @trial is some(trial) and not trial.is_over() }

export fn Engine.progress(self) -> Progress? {
  tried = (try @trial).world
  Progress { seconds: tried.ticks / ticks_per_second, score: outcomes.total(tried.leavers).dry }
}

// If a trial is over, this goes back to the everyday square and returns the figures for each gate.
export fn Engine.finish_trial(edit self) -> List<Outcomes>? {
  if @is_mid_trial() { return none }
  (try @trial.take()).outcomes()
}

// Remembers the everyday square's layout. Just after a trial, that's the one that was tried, with
// its stalls in the order that gives them their colors.
export fn Engine.keep_as_best(edit self) {
  claim @best is some(best) and best.market == @world.market and best.walkways == @world.walkways
  claim identical(@world, old @world)

  @best = Layout { market: @world.market, walkways: @world.walkways }
}
