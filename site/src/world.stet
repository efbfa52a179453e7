// Everything that the page shows, and how it changes with time and touch. It's all kept on the
// CPU, so losing the GPU loses nothing.
import ./camera { Camera }
import ./layers { Layers }
import ./places { Point }
import ./snapshot { Snapshot }
import ./stone { Stone }
import ./tank { Tank }

// A frame shows things `blend` of the way from `before` to `after`, which are a tick apart.
pub type World {
  pub readonly tank: Tank,
  pub camera: Camera,
  pub readonly before: Snapshot,
  pub readonly after: Snapshot,
  pub readonly blend: F64 = 0.25,
}

pub fn World.new() -> World {
  tank = Tank(Layers.of(:rainbow).pour())
  still = Snapshot.of(tank)
  World { tank, camera: Camera(), before: still, after: still }
}

pub fn World.drop_at(edit self, pixel: Point) {
  place = @camera.to_tank(pixel)
  @tank.throw(Stone(:boulder, place.x, place.y))
}

pub fn World.advance(edit self, seconds: F64) {
  @blend += seconds * 60.0
  while @blend >= 1.0 {
    @tank.step()
    @before = replace(edit @after, Snapshot.of(@tank))
    @blend -= 1.0
  }
}
