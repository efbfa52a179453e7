import ./findings { Findings }
import ./helpers { tank_with }
import ./journey { Journey }
import ./quiz { Quiz }

fn made(count: CraterCount, seed: Int) -> (Lineup, Tank) {
  var chance = random.new(seed)
  lineup = Lineup(count, edit chance)
  (lineup, tank_with(lineup))
}

test "most neighbors can be asked about, and the debris that's cited really came from them" {
  set_time_limit(120s)
  count = each(3, 4, 5)
  var total = 0
  for seed in 0..10 {
    (lineup, tank) = made(count, seed)
    for asked in Findings.of(lineup, tank).pairs {
      for column in asked.from..asked.to {
        expect first_thrower(tank, column, asked.older) < first_thrower(tank, column, asked.younger)
      }

      total += 1
    }
  }

  expect total >= 7 * (count - 1)
}

// The impact that first threw a column's grains of this crater's color, which has to be its own.
fn first_thrower(tank: Tank, column: Int, crater: Crater) -> Int {
  debris = tank.bed.columns[column].filter(it => tank.bed.pigments[it] == crater.pigment)
  impact = Journey.of(debris[debris.size / 2], tank).thrown_by[0]
  expect tank.impacts[impact].x == F64(crater.middle)
  impact
}

test "any crater may be the oldest, and letters go from left to right" {
  var chance = random.new(1), oldest = Set<Text>()
  for _ in 0..40 {
    lineup = Lineup(4, edit chance)
    oldest.add(lineup.letter_of(lineup.craters[0]))
    expect lineup.craters.sorted_by(it => it.middle).map(it => lineup.letter_of(it)).join("")
      == "ABCD"
  }

  expect oldest.size == 4
}

test "only a question's first answer counts, and it can't be skipped" {
  (lineup, tank) = made(3, 1)
  var quiz = Quiz(Findings.of(lineup, tank))
  quiz.move_on()
  quiz.answer(quiz.findings.pairs[0].younger)
  quiz.answer(quiz.findings.pairs[0].older)
  quiz.move_on()
  quiz.answer(quiz.findings.pairs[1].older)
  quiz.move_on()
  expect quiz.marks == [false, true] and quiz.pair() is none
}
