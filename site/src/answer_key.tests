import random
import ./commands { obey }
import ./grain { Column }
import ./helpers { expect_pair_in_view, place, run_for, try_out, wait_for_craters }
import ./plan { Span }
import ./world { World }

// Neither of these tests' plans gives a link.
fn key_for(sites: [(Span, Int)]) -> AnswerKey {
  var world = World()
  place(edit world, sites)
  try_out(edit world)
  expect world.trial()?.answers?.findings.link is none
  world.trial()?.answers else panic("no key")
}

fn omitted(made: AnswerKey) -> List<(Int, Int, Reason)> {
  made.omissions.map(it => (it.left.middle, it.right.middle, it.reason))
}

test "craters that are far apart overlap too little" {
  made = key_for([(:small, 70), (:small, 320), (:small, 570)])
  expect omitted(made) == [(70, 320, :little_overlap), (320, 570, :little_overlap)]
  expect made.findings.pairs.is_empty() and not made.settles_order
}

test "craters that are packed together have their rims too close" {
  made = key_for([50, 150, 250, 350, 450].map(middle => (Span.small, middle)))
  expect omitted(made) == [50, 150, 250, 350].map(left => (left, left + 100, Reason.rims_close))
  expect made.findings.pairs.size < 2
}

// Four craters have six pairs, and any of those may be asked about.
test "the order, or the oldest, is settled just when no other agrees with the answers" {
  craters = [100, 200, 300, 400].map(middle => Crater { pigment: :coral, middle, radius: 45 })
  possible = [(0, 1), (0, 2), (0, 3), (1, 2), (1, 3), (2, 3)]
  subset = each(0..64)
  var asked = List<(Int, Int)>(), orders = 0, firsts = Set<Int?>()
  for bit, pair in possible {
    if (subset >> bit) & 1 == 1 { asked.push(pair) }
  }

  for digits in 0..256 {
    turns = [digits % 4, digits / 4 % 4, digits / 16 % 4, digits / 64]
    if Set.of(turns).size == 4 and asked.all(((a, b)) => turns[a] < turns[b]) {
      orders += 1
      firsts.add(turns.find(0))
    }
  }

  pairs = asked.map(((a, b)) => Pair { older: craters[a], younger: craters[b], from: 0, to: 10 })
  expect settles_order(pairs, craters) == (orders == 1)
  expect evidence.settled_oldest(pairs, craters) == if firsts.size == 1 { craters[0] } else { none }
}

// Whether a column outside both rims has three grains or more of each, with all of `lower`'s
// beneath.
fn shows(bed: Bed, column: Int, lower: Crater, upper: Crater) -> Bool {
  if [lower, upper].any(it => (column - it.middle).abs() <= it.radius) { return false }
  colors = bed.columns[column]
    .map(it => bed.pigments[it])
    .filter(color => color == lower.pigment or color == upper.pigment)
  beneath = colors.count(color => color == lower.pigment)
  3 <= beneath <= colors.size - 3 and colors[..beneath].all(color => color == lower.pigment)
}

// The reason that a pair isn't asked about, or none if it is.
fn plain_reason(bed: Bed, older: Crater, younger: Crater) -> Reason? {
  if List.filled_by(640, column => shows(bed, column, younger, older)).has(true) {
    return :wrong_way_up
  }

  marks = List.filled_by(640, column => if shows(bed, column, older, younger) { "x" } else { " " })
  if marks.join("").contains("x".repeat(10)) { return none }
  is_close = (older.middle - younger.middle).abs() <= older.radius + younger.radius + 10
  if is_close { :rims_close } else { :little_overlap }
}

// Returns how many of the questions are about craters that aren't neighbors.
fn expect_plain_key(craters: [Crater], bed: Bed, made: AnswerKey) -> Int {
  var asked = List<(Column, Column)>(), left_out = List<(Int, Int, Reason)>(), distant = 0
  for turn, younger in craters {
    for older in craters[..turn] {
      (left, right) = (min(older.middle, younger.middle), max(older.middle, younger.middle))
      are_neighbors = not craters.any(it => left < it.middle < right)
      if plain_reason(bed, older, younger) is some(reason) {
        if are_neighbors { left_out.push((left, right, reason)) }
      } else {
        asked.push((older.middle, younger.middle))
        if not are_neighbors { distant += 1 }
      }
    }
  }

  expect made.findings.pairs.map(it => (it.older.middle, it.younger.middle)).sorted()
    == asked.sorted()
  expect omitted(made) == left_out.sorted_by(it => it.0)
  distant
}

test "any plan's key agrees with a plain reading of the sand, and a phone shows each question" {
  set_time_limit(300s)
  var chance = random.new(5), distant = 0
  for _ in 0..12 {
    var world = World()
    world.camera.resize(390.0, 640.0)
    place(edit world, List.filled_by(30, _ => (Span.all[chance.below(3)], chance.between(40, 600))))
    try_out(edit world)
    tried = copy (world.trial() else panic("no try"))
    made = tried.answers else panic("no key")
    distant += expect_plain_key(tried.lineup.craters, world.tank().bed, made)

    obey(edit world, :open_link(made.findings.link?.code() else continue))
    wait_for_craters(edit world)
    for asked in made.findings.pairs {
      run_for(edit world, 3)
      expect world.challenge()?.pair() == asked
      expect_pair_in_view(world)
      for command in [commands.Command.answer(asked.older), :move_on] { obey(edit world, command) }
    }
  }

  expect distant > 0
}
