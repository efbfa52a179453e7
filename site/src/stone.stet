// The stones that are thrown at the sand.
import ./grain { tank_width }
import ./impact { Impact }
import ./motion { Motion }

// `crater` is the radius of the crater that it digs at the usual speed.
pub table Weight | label: Str | radius: F64 | crater: F64 {
  pebble         | "Pebble"   | 5.0         | 46.0
  cobble         | "Cobble"   | 7.5         | 70.0
  boulder        | "Boulder"  | 10.5        | 94.0
}

const usual_speed = 6.0

// `turn` is how far it has spun, in radians.
pub data Stone { weight: Weight, motion: Motion, turn: F64 = 0.0 }

pub fn Stone.new(weight: Weight, x: F64, y: F64, vx: F64 = 0.0, vy: F64 = -5.0) -> Stone {
  Stone { weight, motion: Motion { x, y, vx, vy, phase: :flying } }
}

// A stone that falls straight onto sand of this height, just fast enough to dig this radius.
pub fn Stone.to_dig(x: F64, radius: F64, height: F64) -> Stone {
  claim if 0.0 <= x <= tank_width { result.is_dropping() and result.motion.x == x }

  weight = if radius < 60.0 { Weight.pebble } else { :cobble }
  (speed, drop) = (usual_speed * (radius / weight.crater).powi(2), 130.0)
  Stone(weight, x, height + drop, vy: -max(speed * speed - 2.0 * motion.gravity * drop, 0.0).sqrt())
}

// It's inside the glass, and moving neither left nor right.
pub spec fn Stone.is_dropping(self) -> Bool { @motion.vx == 0.0 and 0.0 <= @motion.x <= tank_width }

pub fn Stone.fly(edit self) {
  claim if old @is_dropping() { @is_dropping() and @motion.x == old @motion.x }

  @motion.fall()
  @turn += 0.03 + @motion.vx * 0.03
}

// Where its middle is when it lies on sand of this height.
fn Stone.resting_height(self, ground: [F64]) -> F64 {
  ground[@motion.column()] + @weight.radius * 0.5
}

pub fn Stone.touches(self, ground: [F64]) -> Bool { @motion.y <= @resting_height(ground) }

// A faster stone digs a wider crater, but no stone digs through to the tank's floor.
pub fn Stone.impact_on(self, ground: [F64]) -> Impact {
  claim identical(result.x, @motion.x)

  speed = max((@motion.vx * @motion.vx + @motion.vy * @motion.vy).sqrt(), 1.0)
  widest = max(ground[@motion.column()] / 1.3, 8.0)
  radius = min(@weight.crater * (speed / usual_speed).sqrt(), widest)
  Impact(@motion.x, radius, @motion.vx / speed, ground)
}

// A speed has to reach nothing, or the film would never find the tank at rest.
fn slowed(speed: F64) -> F64 {
  if speed.abs() < 0.01 { 0.0 } else { speed * 0.9 }
}

// A stone that has struck follows the ground down, and stays where it is if sand buries it.
pub fn Stone.sink(edit self, ground: [F64]) {
  if @touches(ground) {
    (@motion.vx, @motion.vy) = (slowed(@motion.vx), slowed(@motion.vy))
    return
  }

  before = @motion.y
  @motion.vx *= 0.8
  @fly()
  @motion.y = min(before, max(@motion.y, @resting_height(ground)))
}
