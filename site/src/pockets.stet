// A challenge's level bed, which has a pocket of bright sand where each stone will fall.
import ./bed { Bed }
import ./evidence { Crater }
import ./grain { Grain, grain_count }
import ./pigment { Pigment }

pub const colors = [Pigment.coral, :saffron, :jade, :cobalt, :orchid]
pub const letters: List<Text> = ["A", "B", "C", "D", "E"]

// Each grain has the color that's poured at its home for these craters.
pub spec fn give(craters: [Crater], pigments: [Pigment]) -> Bool {
  every it in 0..grain_count { pigments.get(it) == pigment_of(craters, it) }
}

// The pockets lie in drab layers, under a crust of chalk.
pub fn pour(craters: [Crater]) -> Bed {
  claim give(craters, result.pigments)

  Bed.pour(List.filled_by(grain_count, it => pigment_of(craters, it)))
}

fn pigment_of(craters: [Crater], it: Grain) -> Pigment {
  depth = grain.home_depth(it)
  if depth == 0 { return :chalk }
  for crater in craters {
    across = F64(grain.home_column(it) - crater.middle) / (0.92 * F64(crater.radius))
    down = F64(depth) / (0.55 * F64(crater.radius))
    if across * across + down * down < 1.0 { return crater.pigment }
  }

  if depth % 22 < 18 { :slate } else { :clay }
}

// Craters are lettered from left to right.
pub fn letter_of(craters: [Crater], crater: Crater) -> Text {
  letters[craters.count(other => other.middle < crater.middle)]
}
