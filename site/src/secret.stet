// The hidden impacts of a challenge, and the bed that they're made in.
import random
import ./bed { Bed }
import ./evidence { Crater }
import ./grain { Grain, grain_count, tank_width }
import ./pigment { Pigment }
import ./stone { Stone }
import ./tank { Tank }

pub type CraterCount = Int where 3 <= it <= 5

// The craters are listed oldest first.
pub type Secret { pub readonly craters: List<Crater> }

// The craters stand in a row, near enough for each one's blanket to reach its neighbors'. Their
// places, sizes and colors say nothing of their ages.
pub fn Secret.new(count: CraterCount, edit chance: random.Rng) -> Secret {
  var pigments = [Pigment.coral, :saffron, :jade, :cobalt, :orchid]
  chance.shuffle(edit pigments)
  spacing = min(tank_width / count, 200)
  var craters = List.filled_by(count, place => Crater {
    pigment: pigments[place],
    middle: (tank_width + (2 * place + 1 - count) * spacing) / 2 + chance.between(-3, 3),
    radius: spacing * chance.between(35, 38) / 100,
  })

  chance.shuffle(edit craters)
  Secret { craters }
}

// Drab layers under a crust of chalk, with a pocket of bright sand where each stone will fall.
pub fn Secret.pour(self) -> Bed { Bed.pour(List.filled_by(grain_count, it => @pigment_of(it))) }

fn Secret.pigment_of(self, it: Grain) -> Pigment {
  depth = grain.home_depth(it)
  if depth == 0 { return :chalk }
  for crater in @craters {
    across = F64(grain.home_column(it) - crater.middle) / (0.92 * F64(crater.radius))
    down = F64(depth) / (0.55 * F64(crater.radius))
    if across * across + down * down < 1.0 { return crater.pigment }
  }

  if depth % 22 < 18 { :slate } else { :clay }
}

// Throws the next stone, once the sand from the last has stopped.
pub fn Secret.throw_next(self, edit tank: Tank) {
  crater = @craters.get(tank.stones.size) else return
  if not tank.is_still() { return }
  tank.throw(Stone.to_dig(F64(crater.middle), F64(crater.radius), tank.surface[crater.middle]))
}

pub fn Secret.is_made_in(self, tank: Tank) -> Bool {
  tank.stones.size == @craters.size and tank.is_still()
}

// Craters are lettered from left to right.
pub fn Secret.letter_of(self, crater: Crater) -> Text {
  ["A", "B", "C", "D", "E"][@craters.count(other => other.middle < crater.middle)]
}
