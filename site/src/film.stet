// Turns the tank's ticks into smooth motion, at any speed and any frame rate.
import ./snapshot { Snapshot }
import ./tank { Tank }

pub table Pace | label: Str | ticks_per_second: F64 {
  paused       | "Pause"    | 0.0
  slow         | "Slow"     | 13.0
  normal       | "Play"     | 60.0
}

// A frame shows things `blend` of the way from `before` to `after`, which are a tick apart.
pub type Film {
  pub readonly before: Snapshot,
  pub readonly after: Snapshot,
  pub readonly blend: F64 = 0.25,
}

pub fn Film.new(tank: Tank) -> Film {
  still = Snapshot.of(tank)
  Film { before: still, after: still }
}

// Runs the tank for a while, and says whether anything in it moved.
pub fn Film.roll(edit self, edit tank: Tank, seconds: F64, pace: Pace) -> Bool {
  var has_moved = false
  @blend += seconds * pace.ticks_per_second
  while @blend >= 1.0 {
    @blend -= 1.0
    if tank.is_still() and @before == @after { continue }
    tank.step()
    @before = replace(edit @after, Snapshot.of(tank))
    has_moved = true
  }

  has_moved
}
