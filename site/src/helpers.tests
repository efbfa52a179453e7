import random
import ./camera { Camera }
import ./commands { obey }
import ./layers { Layers }
import ./places { Point, point }
import ./stone { Stone, Weight }
import ./tank { Tank }
import ./world { World }

// A tank of rainbow layers, once these stones have struck and the sand has stopped.
pub fn tank_after(stones: [Stone]) -> Tank {
  var tank = Tank(Layers.of(:rainbow).pour())
  for stone in stones { tank.throw(stone) }
  for _ in 0..600 * (stones.size + 1) { tank.step() }
  expect tank.is_still()
  tank
}

pub fn wild_throw(edit chance: random.Rng) -> Stone {
  (vx, vy) = (F64(chance.between(-10, 10)), F64(chance.between(-10, 5)))
  Stone(Weight.all[chance.below(3)], chance.float() * 640.0, 240.0, vx, vy)
}

pub fn drag(edit world: World, from: Point, to: Point) {
  obey(edit world, :press(world.camera.to_window(from)))
  obey(edit world, :point_at(world.camera.to_window(to)))
  obey(edit world, :release)
}

pub fn tap(edit world: World, x: F64, y: F64) { drag(edit world, point(x, y), point(x, y)) }

pub fn run_for(edit world: World, seconds: Int) {
  for _ in 0..seconds * 20 { world.advance(0.05) }
}

pub fn is_in_window(camera: Camera, place: Point) -> Bool {
  pixel = camera.to_window(place)
  0.0 <= pixel.x <= camera.width and 0.0 <= pixel.y <= camera.height
}
