// The horizontal layers that a bed is poured in.
import json { Json }
import ./bed { Bed }
import ./grain { bed_depth, grain_count }
import ./pigment { Pigment }

// The color at each depth, from the surface down.
pub type Layers { pub readonly colors: List<Pigment> } where colors.size == bed_depth
pub Layers is Json

pub table Pattern | label: Str {
  rainbow         | "Rainbow"
  canyon          | "Canyon"
  pinstripes      | "Pinstripes"
  moon            | "Moon"
}

// Each band's color and thickness, from the surface down. They repeat until the bed is full.
fn Pattern.bands(self) -> List<(Pigment, Size)> {
  match self {
    :rainbow => [
      (:chalk, 4), (:coral, 6), (:saffron, 7), (:jade, 9), (:cobalt, 12), (:orchid, 12),
      (:chalk, 2), (:plum, 18), (:saffron, 2), (:slate, 20), (:jade, 2), (:plum, 24), (:coral, 2),
      (:slate, 30),
    ]
    :canyon => [
      (:saffron, 5), (:coral, 6), (:chalk, 4), (:plum, 8), (:jade, 7), (:clay, 10), (:chalk, 2),
      (:coral, 9), (:plum, 11),
    ]
    :pinstripes => [(:cobalt, 5), (:chalk, 5), (:coral, 5), (:chalk, 5)]
    :moon => [
      (:slate, 7), (:chalk, 9), (:saffron, 8), (:coral, 9), (:slate, 24), (:cobalt, 3),
      (:slate, 22),
    ]
  }
}

pub fn Layers.of(pattern: Pattern) -> Layers {
  colors = pattern.bands().flat_map(((color, thickness)) => List.filled(thickness, color))
  Layers { colors: List.filled_by(bed_depth, depth => colors[depth % colors.size]) }
}

// Paints all the depths from one to the other, and one more on each side.
pub fn Layers.painted(self, from: Int, to: Int, paint: Pigment) -> Layers {
  (top, bottom) = (min(from, to) - 1, max(from, to) + 1)
  Layers {
    colors: List.filled_by(bed_depth, depth => if top <= depth <= bottom {
      paint
    } else {
      @colors[depth]
    }),
  }
}

// Each grain has the color of the layer that it was poured in.
pub spec fn Layers.give(self, pigments: [Pigment]) -> Bool {
  every it in 0..grain_count { pigments.get(it) == @colors[grain.home_depth(it)] }
}

pub fn Layers.pour(self) -> Bed {
  claim @give(result.pigments)

  Bed.pour(List.filled_by(grain_count, it => @colors[grain.home_depth(it)]))
}
