import ./helpers { place, try_out }
import ./plan { Span }
import ./world { World }

// Neither of these tests' plans gives a link.
fn key_for(sites: [(Span, Int)]) -> AnswerKey {
  var world = World()
  place(edit world, sites)
  try_out(edit world)
  expect world.trial?.link is none
  world.trial?.answers else panic("no key")
}

fn omitted(made: AnswerKey) -> List<(Int, Int, Reason)> {
  made.omissions.map(it => (it.left.middle, it.right.middle, it.reason))
}

test "craters that are far apart overlap too little" {
  made = key_for([(:small, 70), (:small, 320), (:small, 570)])
  expect omitted(made) == [(70, 320, :little_overlap), (320, 570, :little_overlap)]
  expect made.questions.is_empty() and not made.settles_order
}

test "craters that are packed together have their rims too close" {
  made = key_for([50, 150, 250, 350, 450].map(middle => (Span.small, middle)))
  expect omitted(made) == [50, 150, 250, 350].map(left => (left, left + 100, Reason.rims_close))
  expect made.questions.size < 2
}

// Four craters have six pairs, and any of those may be asked about.
test "the order is settled just when no other order agrees with the answers" {
  craters = [100, 200, 300, 400].map(middle => Crater { pigment: :coral, middle, radius: 45 })
  pairs = [(0, 1), (0, 2), (0, 3), (1, 2), (1, 3), (2, 3)]
  subset = each(0..64)
  var asked = List<(Int, Int)>(), orders = 0
  for bit, pair in pairs {
    if (subset >> bit) & 1 == 1 { asked.push(pair) }
  }

  for digits in 0..256 {
    turns = [digits % 4, digits / 4 % 4, digits / 16 % 4, digits / 64]
    if Set.of(turns).size == 4 and asked.all(((a, b)) => turns[a] < turns[b]) { orders += 1 }
  }

  questions =
    asked.map(((a, b)) => Question { older: craters[a], younger: craters[b], from: 0, to: 10 })
  expect settles_order(questions, craters) == (orders == 1)
}
