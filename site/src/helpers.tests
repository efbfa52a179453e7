import ./layers { Layers }
import ./stone { Stone }
import ./tank { Tank }

// A tank of rainbow layers, once these stones have struck and the sand has stopped.
pub fn tank_after(stones: [Stone]) -> Tank {
  var tank = Tank(Layers.of(:rainbow).pour())
  for stone in stones { tank.throw(stone) }
  for _ in 0..600 * (stones.size + 1) { tank.step() }
  expect tank.is_still()
  tank
}
