// The page's way in to the world. This module runs as Wasm, where the World stays, so only what's
// asked for here is copied out.
import ./life/world { World }
import ./scene { Scene }

pub unique type Engine { world: World }

export fn start() -> Engine { Engine { world: World(1) } }

export fn Engine.advance(edit self, ticks: Size) {
  for _ in 0..ticks { @world.tick() }
}

export fn Engine.scene(self) -> Scene { Scene.of(@world) }
