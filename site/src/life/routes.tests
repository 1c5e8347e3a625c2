import shading
import ../meters

// The places that someone passes, a quarter of a meter apart, by following the route to its end.
fn follow(
  routes: Routes,
  start: shading.Vec2,
  goal: Exit,
  way: Way = :quick,
) -> List<shading.Vec2> {
  var path = List<shading.Vec2>(), at = start
  while not goal.is_reached_from(meters.nearest_spot(at)) {
    expect path.size < 500
    at += routes.map_for(goal, way).direction_at(meters.nearest_spot(at)) * 0.25
    path.push(at)
  }

  path
}

test "every exit can be reached from every jetty, over pavement" {
  routes = Routes(Terrain())
  for goal in Exit.all {
    for x in plan.jetties {
      path = follow(routes, shading.vec2(meters.length(x), 45), goal)
      expect path.all(at => plan.has_space_for(meters.nearest_spot(at), 1))
    }
  }
}

test "a route bends round a throng" {
  (start, middle) = (shading.vec2(74, 40), shading.vec2(74, 25))
  ground = Terrain()
  var routes = Routes(ground)
  expect follow(routes, start, :offices).any(at => (at - middle).length() < 0.5)
  throng = List.filled(40, some(Person { at: meters.nearest_spot(middle), goal: :trams }))
  for _ in 0..20 {
    routes.refresh_next(ground, Waypoints([], ground), Weather(), throng)
  }

  expect follow(routes, start, :offices).all(at => (at - middle).length() > 0.9)
}

test "the dry way turns aside for an arcade, and the quick way doesn't" {
  (ground, start) = (Terrain(), shading.vec2(27, 40))
  var routes = Routes(ground), downpour = Weather()
  downpour.set(0, 100)
  for _ in 0..10 {
    routes.refresh_next(ground, Waypoints([], ground), downpour, [])
  }

  expect follow(routes, start, :old_town, :quick).count(at => ground.seems_roofed(at)) == 0
  expect follow(routes, start, :old_town, :dry).count(at => ground.seems_roofed(at)) > 40
}
