// What there is to ask about a lineup's craters once they're made. A round and a try both judge
// their sand here, so an answer key can't disagree with its challenge.
import ./bed { Bed }
import ./evidence { Crater, Pair }
import ./impact { Impact }
import ./lineup { Lineup }
import ./link { Link }
import ./tank { Tank }

// The `pairs` go from left to right. `oldest` is the answer to the last question, if they settle
// it, and there's a `link` if they're enough for a challenge.
pub type Findings {
  pub readonly pairs: List<Pair>,
  pub readonly oldest: Crater?,
  pub readonly link: Link?,
}
  claim (@link is not none) == (@pairs.size >= 2)

// The sand is still, every question is fair, and the link is of just that sand and those pairs.
pub spec fn Findings.hold_in(self, tank: Tank, lineup: Lineup) -> Bool {
  tank.is_still()
    and (every asked in @pairs { is_fair(asked, tank.bed, tank.impacts) })
    and ends_fairly(@pairs, @oldest, lineup.craters, tank.impacts)
    and if @link is some(sent) { sent.is_of(lineup, tank.bed, @pairs) }
}

pub fn Findings.of(lineup: Lineup, tank: Tank) -> Findings {
  require lineup.is_made_in(tank)
  claim every asked in result.pairs {
    asked.is_visible_in(tank.bed)
      and not evidence.is_misleading(tank.bed, asked.older, asked.younger)
      and asked.follows(lineup.craters)
  }

  claim result.oldest == evidence.settled_oldest(result.pairs, lineup.craters)
  claim if lineup.is_followed_in(tank) { result.hold_in(tank, lineup) }

  pairs = evidence.fair_pairs(tank.bed, lineup.craters)
    .sorted_by(it => it.older.middle + it.younger.middle)
  prove every asked in pairs {
    if lineup.is_followed_in(tank) { is_fair(asked, tank.bed, tank.impacts) }
  } by {
    stones_fell_in_order(lineup, tank, asked)
  }

  oldest = evidence.settled_oldest(pairs, lineup.craters)
  proof first_stone_dug_oldest(lineup, tank, pairs, oldest)
  Findings { link: Link.of(lineup, tank.bed, pairs), pairs, oldest }
}

// The overlap is there to see, nothing points the other way, and the stones really fell that way.
pub spec fn is_fair(asked: Pair, bed: Bed, impacts: [Impact]) -> Bool {
  opaque
  asked.is_visible_in(bed)
    and not evidence.is_misleading(bed, asked.older, asked.younger)
    and was_dug_before(asked.older, asked.younger, impacts)
}

// The oldest is asked for just if the pairs rule out every crater but the one that was dug first,
// and that one is the answer.
pub spec fn ends_fairly(
  pairs: [Pair],
  oldest: Crater?,
  craters: [Crater],
  impacts: [Impact],
) -> Bool {
  opaque
  if oldest is some(first) {
    craters.has(first)
      and evidence.leave_only(pairs, first, craters)
      and every crater in craters { was_dug_first(crater, impacts) == (crater == first) }
  } else {
    craters.any(it => was_dug_first(it, impacts) and not evidence.leave_only(pairs, it, craters))
  }
}

// Stones have struck inside both rims, and all those in the first before any in the second.
pub spec fn was_dug_before(first: Crater, second: Crater, impacts: [Impact]) -> Bool {
  impacts.any(it => is_inside(it, first))
    and impacts.any(it => is_inside(it, second))
    and every early, one in impacts {
      every late, other in impacts {
        if is_inside(one, first) and is_inside(other, second) { early < late }
      }
    }
}

// The very first stone struck inside its rim.
pub spec fn was_dug_first(crater: Crater, impacts: [Impact]) -> Bool {
  impacts.first() is some(first) and is_inside(first, crater)
}

spec fn is_inside(impact: Impact, crater: Crater) -> Bool {
  F64(crater.middle - crater.radius) <= impact.x <= F64(crater.middle + crater.radius)
}

proof fn stones_fell_in_order(lineup: Lineup, tank: Tank, asked: Pair) {
  require lineup.is_followed_in(tank), lineup.is_made_in(tank), asked.follows(lineup.craters)
  claim was_dug_before(asked.older, asked.younger, tank.impacts)

  prove every turn, impact in tank.impacts { impact.x == F64(lineup.craters[turn].middle) }
  prove every turn, impact in tank.impacts {
    every other, crater in lineup.craters { is_inside(impact, crater) == (turn == other) }
  }
}

proof fn first_stone_dug_oldest(lineup: Lineup, tank: Tank, pairs: [Pair], oldest: Crater?) {
  require lineup.is_made_in(tank), oldest == evidence.settled_oldest(pairs, lineup.craters)
  claim if lineup.is_followed_in(tank) { ends_fairly(pairs, oldest, lineup.craters, tank.impacts) }

  if lineup.is_followed_in(tank) {
    prove tank.impacts[0].x == F64(lineup.craters[0].middle)
    prove every turn, crater in lineup.craters {
      was_dug_first(crater, tank.impacts) == (turn == 0)
    }
  }
}
