// The page's way in to the world. This module runs as Wasm, where the World stays, so only what's
// asked for here is copied out.
import shading { Vec2 }
import ./life/market { StallCount }
import ./life/walkways { WalkwayCount }
import ./life/weather { Percent, ShowerCount }
import ./life/world { World, ticks_per_second }
import ./portrait { Portrait }
import ./props { Placed }
import ./rules/crowd { Crowd }
import ./scene { Scene }
import ./tally { Tally }

// Whatever the page asks for, people only land, move, open umbrellas and share them during a tick.
claim never uses Crowd.land except [World.tick]
claim never uses Crowd.step except [World.tick]
claim never uses Crowd.open except [World.tick]
claim never uses Crowd.join except [World.tick]

pub unique type Engine { world: World }

// The world gets a head start, so that the first picture is of a busy square.
export fn start() -> Engine {
  var engine = Engine { world: World(1) }
  engine.advance(40 * ticks_per_second)
  engine
}

export fn Engine.advance(edit self, ticks: Size) {
  for _ in 0..ticks { @world.tick() }
}

export fn Engine.scene(self) -> Scene { Scene.of(@world) }

export fn Engine.tally(self) -> Tally { Tally.of(@world) }

export fn Engine.portrait(self) -> Portrait? { Portrait.of(@world) }

export fn Engine.follow(edit self, point: Vec2?) { @world.follow(point) }

export fn Engine.set_weather(edit self, showers: ShowerCount, drizzle: Percent) {
  @world.weather.set(showers, drizzle)
}

export fn Engine.set_stalls(edit self, count: StallCount) { @world.market.set(count) }

// Returns how many stand.
export fn Engine.set_walkways(edit self, count: WalkwayCount) -> WalkwayCount {
  @world.walkways.set(count)
  @world.walkways.roofs.size
}

export fn Engine.turn_walkway(edit self, which: Size) { @world.walkways.turn(which) }

export fn Engine.place(edit self, held: Placed) {
  match held.prop {
    :shower(which) => @world.weather.move(which, held.center)
    :stall(which) => @world.market.move(which, held.center)
    :walkway(which) => @world.walkways.move(which, held.center)
  }
}
