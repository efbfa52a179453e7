// Where everything in a tank is at one tick, in a form that's quick to send to the GPU.
import shading { Vec2, vec2 }
import ./grain { grain_count }
import ./pigment { Pigment }
import ./stone { Stone }
import ./tank { Tank }

// `grains` has a word for each grain, with 14 bits each for x and y, and 4 for its color.
pub data Snapshot { grains: List<u32>, stones: List<Stone> }

const steps_per_millimeter = 16
const most_steps = 0x3fff

pub fn Snapshot.of(tank: Tank) -> Snapshot {
  pigments = tank.bed.pigments
  var grains = List.filled(grain_count, u32(0))
  for column, stack in tank.bed.columns {
    for row, it in stack {
      grains[it] = pack(F64(column) + 0.5, F64(row) + 0.5, pigments[it])
    }
  }

  for it in tank.bed.loose {
    grains[it.grain] = pack(it.motion.x, it.motion.y, pigments[it.grain])
  }

  Snapshot { grains, stones: tank.stones + tank.incoming }
}

inline fn pack(x: F64, y: F64, pigment: Pigment) -> u32 {
  steps(x) | (steps(y) << 14) | (u32(Int(pigment)) << 28)
}

inline fn steps(length: F64) -> u32 {
  u32((length * steps_per_millimeter).to_int_clamped(0, most_steps))
}

pub fn place_in(word: u32) -> Vec2 {
  vec2(F32(word & most_steps), F32((word >> 14) & most_steps)) / F32(steps_per_millimeter)
}

// The position of the grain's color in `Pigment.all`.
pub fn pigment_in(word: u32) -> u32 { word >> 28 }
