// Where everything in a tank is at one tick, in a form that's quick to send to the GPU.
import shading { Vec2, vec2 }
import ./bed { Bed }
import ./grain { Column, grain_count, tank_width }
import ./pigment { Pigment }
import ./stone { Stone }
import ./tank { Tank }

// `grains` has a word for each grain, with 14 bits each for x and y, and 4 for its color.
pub data Snapshot { grains: List<u32>, stones: List<Stone> }

const steps_per_millimeter = 16
const most_steps = 0x3fff

// Each of the bed's grains, resting or loose, has a word with its own color and place.
pub spec fn Snapshot.shows(self, sand: Bed) -> Bool {
  opaque
  @grains.size == grain_count
    and has_columns(@grains, sand, tank_width)
    and has_loose(@grains, sand, sand.loose.size)
}

spec fn has_columns(words: [u32], sand: Bed, columns: Int) -> Bool {
  every column, stack in sand.columns {
    if column < columns { has_rows(words, sand, column, stack.size) }
  }
}

spec fn has_rows(words: [u32], sand: Bed, column: Column, rows: Int) -> Bool {
  every row, it in sand.columns[column] {
    if row < rows {
      words.get(it) is some(word)
        and stands_for(word, F64(column) + 0.5, F64(row) + 0.5, sand.pigments[it])
    }
  }
}

spec fn has_loose(words: [u32], sand: Bed, count: Int) -> Bool {
  every index, it in sand.loose {
    if index < count {
      words.get(it.grain) is some(word)
        and stands_for(word, it.motion.x, it.motion.y, sand.pigments[it.grain])
    }
  }
}

spec fn stands_for(word: u32, x: F64, y: F64, pigment: Pigment) -> Bool {
  opaque
  Pigment.all.get(pigment_in(word)) == pigment
    and measures(steps_in(word).0, x)
    and measures(steps_in(word).1, y)
}

// A length is kept to a sixteenth of a millimeter, unless it's negative or over a meter.
spec fn measures(sixteenths: u32, length: F64) -> Bool {
  if 0.0 <= length <= 1000.0 { F64(sixteenths) <= length * 16.0 < F64(sixteenths) + 1.0 }
}

pub fn Snapshot.of(tank: Tank) -> Snapshot {
  claim result.shows(tank.bed)

  pigments = tank.bed.pigments
  var grains = List.filled(grain_count, u32(0))
  for column, stack in tank.bed.columns {
    for row, it in stack {
      invariant has_columns(grains, tank.bed, column) and has_rows(grains, tank.bed, column, row)

      proof bed.rests_only_at(tank.bed, column, row)
      grains[it] = pack(F64(column) + 0.5, F64(row) + 0.5, pigments[it])
    }
  }

  for index, it in tank.bed.loose {
    invariant has_columns(grains, tank.bed, tank_width) and has_loose(grains, tank.bed, index)

    proof bed.is_loose_once(tank.bed, index)
    grains[it.grain] = pack(it.motion.x, it.motion.y, pigments[it.grain])
  }

  Snapshot { grains, stones: tank.stones + tank.incoming }
}

inline fn pack(x: F64, y: F64, pigment: Pigment) -> u32 {
  claim stands_for(result, x, y, pigment)

  steps(x) | (steps(y) << 14) | (u32(Int(pigment)) << 28)
}

inline fn steps(length: F64) -> u32 {
  claim result <= most_steps and measures(result, length)

  u32((length * steps_per_millimeter).to_int_clamped(0, most_steps))
}

inline fn steps_in(word: u32) -> (u32, u32) { (word & most_steps, (word >> 14) & most_steps) }

pub fn place_in(word: u32) -> Vec2 {
  (across, up) = steps_in(word)
  vec2(F32(across), F32(up)) / F32(steps_per_millimeter)
}

// The position of the grain's color in `Pigment.all`.
pub fn pigment_in(word: u32) -> u32 { word >> 28 }
