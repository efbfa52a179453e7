// Turns the tank's ticks into smooth motion, at any speed and any frame rate.
import ./bed { Bed }
import ./snapshot { Snapshot }
import ./tank { Tank }

pub table Pace | label: Str | ticks_per_second: F64 {
  paused       | "Pause"    | 0.0
  slow         | "Slow"     | 13.0
  normal       | "Play"     | 60.0
}

const glide_seconds = 1.1

// At 60 or 120 frames a second, frames would fall right on the ticks if the film began at 0.0, and
// the least jitter would give one frame no tick and the next one two. This keeps them between
// ticks.
const first_blend = 0.25

// A frame shows things `blend` of the way from `before` to `after`, which are a tick apart.
// While it `is_gliding`, they're of two different tanks, and the tank waits. `ticks_rolled`
// is how much the latest frame has aged the dust, which a glide hurries away.
pub type Film {
  pub readonly before: Snapshot,
  pub readonly after: Snapshot,
  pub readonly blend: F64 = first_blend,
  pub readonly is_gliding: Bool = false,
  pub readonly ticks_rolled: F64 = 0.0,
}

// Each frame is of just this bed, whatever its blend.
pub spec fn Film.rests_on(self, bed: Bed) -> Bool {
  @before.shows(bed) and @after.shows(bed) and not @is_gliding
}

pub fn Film.new(tank: Tank) -> Film {
  still = Snapshot.of(tank)
  Film { before: still, after: still }
}

// Lets each grain glide from where it was shown to its place in this tank.
pub fn Film.glide_to(edit self, tank: Tank) {
  @before = replace(edit @after, Snapshot.of(tank))
  (@blend, @is_gliding) = (0.0, true)
}

// Runs the tank for a while, and says whether anything in it moved.
pub fn Film.roll(edit self, edit tank: Tank, seconds: F64, pace: Pace) -> Bool {
  claim result or identical(tank, old tank)
  claim tank.stays_still_from(old tank)
  claim tank.keeps_aim_of(old tank)
  claim tank.bed.pigments == old tank.bed.pigments
  claim if old @after.shows(tank.bed) { @after.shows(tank.bed) }
  claim if old (tank.is_still() and @rests_on(tank.bed)) { @rests_on(tank.bed) }

  @ticks_rolled =
    seconds * (if @is_gliding { 4.0 * Pace.normal.ticks_per_second } else { pace.ticks_per_second })
  if @is_gliding {
    @blend += seconds / glide_seconds
    if @blend >= 1.0 { self = Film(tank) }
    return false
  }

  // A pause shows the end of its tick, which is where a touch looks for a grain.
  if pace == :paused {
    @blend = 1.0
    return false
  }

  var has_moved = false
  @blend += @ticks_rolled
  while @blend >= 1.0 {
    @blend -= 1.0
    if tank.is_still() and @before == @after { continue }
    tank.step()
    @before = replace(edit @after, Snapshot.of(tank))
    has_moved = true
  }

  has_moved
}
