// What the tests of the tank and the world share.
import random
import ./camera { Camera }
import ./commands { obey }
import ./layers { Layers }
import ./places { Point, point }
import ./plan { Span }
import ./lineup { Lineup }
import ./stone { Stone, Weight }
import ./tank { Tank }
import ./world { World }

// A tank of rainbow layers, once these stones have struck and the sand has stopped.
pub fn tank_after(stones: [Stone]) -> Tank {
  var tank = Tank(Layers.of(:rainbow).pour())
  for stone in stones { tank.throw(stone) }
  for _ in 0..600 * (stones.size + 1) { tank.step() }
  expect tank.is_still()
  tank
}

// The tank once all of these craters are made in it.
pub fn tank_with(lineup: Lineup) -> Tank {
  var tank = Tank(lineup.pour())
  while not lineup.is_made_in(tank) {
    lineup.throw_next(edit tank)
    tank.step()
  }

  tank
}

pub fn wild_throw(edit chance: random.Rng) -> Stone {
  (vx, vy) = (F64(chance.between(-10, 10)), F64(chance.between(-10, 5)))
  Stone(Weight.all[chance.below(3)], chance.float() * 640.0, 240.0, vx, vy)
}

pub fn drag(edit world: World, from: Point, to: Point) {
  obey(edit world, :press(world.camera.to_window(from)))
  obey(edit world, :point_at(world.camera.to_window(to)))
  obey(edit world, :release)
}

pub fn tap(edit world: World, x: F64, y: F64) { drag(edit world, point(x, y), point(x, y)) }

// Presses a place, and lets go this many pixels to the right of it and below it.
pub fn slip(edit world: World, place: Point, right: F64, down: F64 = 0.0) {
  from = world.camera.to_window(place)
  obey(edit world, :press(from))
  obey(edit world, :point_at(from + point(right, down)))
  obey(edit world, :release)
}

// It may be outside the window.
pub fn any_pixel(edit chance: random.Rng) -> Point {
  point(chance.float() * 1100.0 - 70.0, chance.float() * 600.0 - 50.0)
}

// This is the canvas in a window of 390 by 844.
pub fn on_phone() -> World {
  var world = World()
  world.camera.resize(390.0, 674.0)
  world
}

// This is the canvas in a window of 1280 by 720.
pub fn on_laptop() -> World {
  var world = World()
  world.camera.resize(1280.0, 602.0)
  world
}

// Opens Set, and taps for each crater in turn.
pub fn place(edit world: World, sites: [(Span, Int)]) {
  obey(edit world, :enter(:setting))
  for (span, x) in sites {
    obey(edit world, :choose_span(span))
    tap(edit world, F64(x), 140.0)
  }
}

// The plan's craters, oldest first.
pub fn middles(world: World) -> List<Int> { world.draft.plan.sites.map(site => site.middle) }

// Tries the plan, and waits for its answer key.
pub fn try_out(edit world: World) {
  obey(edit world, :try_plan)
  while world.trial() is some(tried) and tried.answers is none { world.advance(0.05) }
}

pub fn run_for(edit world: World, seconds: Int) {
  for _ in 0..seconds * 20 { world.advance(0.05) }
}

// Waits until a round's craters are made, which is when its curtain starts to rise.
pub fn wait_for_craters(edit world: World) {
  while world.is_hidden() { world.advance(0.05) }
}

pub fn is_in_window(camera: Camera, place: Point) -> Bool {
  pixel = camera.to_window(place)
  0.0 <= pixel.x <= camera.width and 0.0 <= pixel.y <= camera.height
}

// Each crater's middle, from its floor up to its letter, and every grain of the overlap.
pub fn expect_pair_in_view(world: World) {
  asked = world.challenge()?.pair() else panic("no pair")
  bed = world.tank().bed
  for crater in [asked.older, asked.younger] {
    for y in [bed.height(crater.middle), 165] {
      expect is_in_window(world.camera, point(F64(crater.middle), F64(y)))
    }
  }

  for column in asked.from..asked.to {
    for row, it in bed.columns[column] {
      if bed.pigments[it] != asked.older.pigment and bed.pigments[it] != asked.younger.pigment {
        continue
      }

      expect is_in_window(world.camera, point(F64(column) + 0.5, F64(row) + 0.5))
    }
  }
}
