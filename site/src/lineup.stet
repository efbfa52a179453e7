// The craters of a round or a try, in the order that their stones fall, and the bed for them.
import random
import ./bed { Bed }
import ./evidence { Crater }
import ./grain { tank_width }
import ./pigment { Pigment }
import ./pockets
import ./stone { Stone }
import ./tank { Tank }

pub type CraterCount = Int where 3 <= it <= 5

// The craters are listed oldest first.
pub type Lineup { pub readonly craters: List<Crater> }
  claim are_within_limits(@craters)

// No two craters share a color, their rims don't meet, and none passes a wall. The radii are those
// that a random round can have, and a plan's lie between them.
pub spec fn are_within_limits(craters: [Crater]) -> Bool {
  3 <= craters.size <= 5 and every turn, one in craters {
    pockets.colors.has(one.pigment)
      and 44 <= one.radius <= 76
      and one.radius <= one.middle <= 640 - one.radius
      and every other_turn, other in craters { turn == other_turn or are_apart(one, other) }
  }
}

spec fn are_apart(one: Crater, other: Crater) -> Bool {
  one.pigment != other.pigment and (one.middle - other.middle).abs() > one.radius + other.radius
}

// The tank has had no stones but the lineup's, each dropped on its crater's middle in its turn.
pub spec fn Lineup.is_followed_in(self, tank: Tank) -> Bool {
  tank.has_only_drops()
    and tank.throws() <= @craters.size
    and every turn in 0..tank.throws() { tank.x_of(turn) == F64(@craters[turn].middle) }
}

// The craters stand in a row, near enough for each one's blanket to reach its neighbors'. Their
// places, sizes and colors say nothing of their ages.
pub fn Lineup.new(count: CraterCount, edit chance: random.Rng) -> Lineup {
  var pigments = pockets.colors
  chance.shuffle(edit pigments)
  spacing = min(tank_width / count, 200)
  prove every later in 0..5 {
    every earlier in 0..later { pigments[earlier] != pigments[later] }
  }

  var craters = List<Crater>()
  for place in 0..count {
    invariant craters.size == place
    invariant every at, one in craters {
      one.pigment == pigments[at]
        and 44 <= one.radius <= 76
        and one.radius <= one.middle <= 640 - one.radius
        and one.middle + one.radius < (tank_width + (2 * place - count) * spacing) / 2
        and every earlier in 0..at { are_apart(craters[earlier], one) }
    }

    craters.push(Crater {
      pigment: pigments[place],
      middle: (tank_width + (2 * place + 1 - count) * spacing) / 2 + chance.between(-3, 3),
      radius: spacing * chance.between(35, 38) / 100,
    })
  }

  chance.shuffle(edit craters)
  Lineup { craters }
}

// It's none unless the craters keep to the limits.
pub fn Lineup.of(take craters: List<Crater>) -> Lineup? {
  claim (result is not none) == are_within_limits(craters)
  claim if result is some(made) { made.craters == craters }

  if CraterCount.of(craters.size) is none { return none }
  for turn, one in craters {
    if not pockets.colors.has(one.pigment) or one.radius is not 44..=76 { return none }
    if one.middle < one.radius or one.middle + one.radius > tank_width { return none }
    for other in craters[..turn] {
      gap = (one.middle - other.middle).abs() - one.radius - other.radius
      if gap <= 0 or one.pigment == other.pigment { return none }
    }
  }

  Lineup { craters }
}

pub spec fn Lineup.gives(self, pigments: [Pigment]) -> Bool { pockets.give(@craters, pigments) }

pub fn Lineup.pour(self) -> Bed {
  claim @gives(result.pigments)

  pockets.pour(@craters)
}

// Throws the next stone, once the sand from the last has stopped.
pub fn Lineup.throw_next(self, edit tank: Tank) {
  claim identical(tank.bed, old tank.bed)
  claim if @is_followed_in(old tank) { @is_followed_in(tank) }

  crater = @craters.get(tank.stones.size) else return
  if not tank.is_still() { return }
  tank.throw(Stone.to_dig(F64(crater.middle), F64(crater.radius), tank.surface[crater.middle]))
}

pub fn Lineup.is_made_in(self, tank: Tank) -> Bool {
  tank.stones.size == @craters.size and tank.is_still()
}

pub fn Lineup.letter_of(self, crater: Crater) -> Text { pockets.letter_of(@craters, crater) }
