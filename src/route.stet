// The parade's crossroads, and the spin that the bearers announce for each.
import random
import ./hands { Spin }

pub const crossroads_count = 5

// In the order that the parade reaches them.
pub table Crossroads | place: Str {
  banyan             | "the banyan tree"
  market             | "the night market"
  bridge             | "the bridge"
  fields             | "the rice fields"
  edge               | "the village edge"
}

pub type Route = [Spin; crossroads_count]

pub fn draw(seed: Int) -> Route {
  // The spins never add up to whole turns, which would hand back every answer unmuddled.
  claim result.sum() % 4 != 0

  var rng = random.new(seed)
  loop {
    var route: Route = [1; crossroads_count]
    for edit spin in route { spin = rng.between(1, 3) }
    if route.sum() % 4 != 0 { return route }
  }
}

test "a seed repeats its route" (seed: Int) { expect draw(seed) == draw(seed) }

test "every route that leaves a muddle turns up" {
  var routes = Set<Route>()
  for seed in 0..3000 { routes.add(draw(seed)) }
  expect routes.size == 183  // Of the 243 routes, 60 add up to whole turns.
}
