// One round of the challenge: a curtain falls, stones are thrown behind it, and it rises on a quiz.
import random
import ./bed { Bed }
import ./evidence { Crater, Pair }
import ./impact { Impact }
import ./link { Link }
import ./quiz { Quiz }
import ./lineup { CraterCount, Lineup }
import ./tank { Tank }

const curtain_seconds = 0.7
const hidden_ticks_per_second = 360.0

// A class challenge is one that was opened from a link.
pub type Origin = random(round: Size) | class(Link)

// There's no `quiz` or `link` until the craters are made. `curtain` runs from 0.0, raised, to 1.0.
pub type Challenge {
  pub readonly origin: Origin,
  pub readonly lineup: Lineup,
  pub readonly quiz: Quiz? = none,
  pub readonly link: Link? = none,
  pub readonly curtain: F64 = 0.0,
}
  claim (@quiz is none) == (@link is none)
  // A class challenge has its link's craters, and no quiz unless it came out as its sender's did.
  claim if @origin is :class(sent) { @lineup == sent.lineup and (@link is none or @link == sent) }

// Stones have struck inside both rims, and all those in the first before any in the second.
pub spec fn was_dug_before(first: Crater, second: Crater, impacts: [Impact]) -> Bool {
  impacts.any(it => is_inside(it, first))
    and impacts.any(it => is_inside(it, second))
    and every early, one in impacts {
      every late, other in impacts {
        if is_inside(one, first) and is_inside(other, second) { early < late }
      }
    }
}

// The very first stone struck inside its rim.
pub spec fn was_dug_first(crater: Crater, impacts: [Impact]) -> Bool {
  impacts.first() is some(first) and is_inside(first, crater)
}

spec fn is_inside(impact: Impact, crater: Crater) -> Bool {
  F64(crater.middle - crater.radius) <= impact.x <= F64(crater.middle + crater.radius)
}

// The overlap is there to see, nothing points the other way, and the stones really fell that way.
pub spec fn is_fair(asked: Pair, bed: Bed, impacts: [Impact]) -> Bool {
  opaque
  asked.is_visible_in(bed)
    and not evidence.is_misleading(bed, asked.older, asked.younger)
    and was_dug_before(asked.older, asked.younger, impacts)
}

// The oldest is asked for just if the pairs rule out every crater but the one that was dug first,
// and that one is the answer.
pub spec fn ends_fairly(
  pairs: [Pair],
  oldest: Crater?,
  craters: [Crater],
  impacts: [Impact],
) -> Bool {
  opaque
  if oldest is some(first) {
    craters.has(first)
      and evidence.leave_only(pairs, first, craters)
      and every crater in craters { was_dug_first(crater, impacts) == (crater == first) }
  } else {
    craters.any(it => was_dug_first(it, impacts) and not evidence.leave_only(pairs, it, craters))
  }
}

// Until the last question is left behind, the sand is still, every question is fair, and the link
// is of just that sand and those questions.
pub spec fn Challenge.is_staged_in(self, tank: Tank) -> Bool {
  @lineup.is_followed_in(tank)
    and if @quiz is some(open) and not open.is_over() {
      tank.is_still()
        and (every asked in open.pairs { is_fair(asked, tank.bed, tank.impacts) })
        and ends_fairly(open.pairs, open.oldest, @lineup.craters, tank.impacts)
        and @link is some(sent)
        and sent.is_of(@lineup, tank.bed, open.pairs)
    }
}

pub proof fn stones_fell_in_order(lineup: Lineup, tank: Tank, asked: Pair) {
  require lineup.is_followed_in(tank), lineup.is_made_in(tank), asked.follows(lineup.craters)
  claim was_dug_before(asked.older, asked.younger, tank.impacts)

  prove every turn, impact in tank.impacts { impact.x == F64(lineup.craters[turn].middle) }
  prove every turn, impact in tank.impacts {
    every other, crater in lineup.craters { is_inside(impact, crater) == (turn == other) }
  }
}

pub proof fn first_stone_dug_oldest(lineup: Lineup, tank: Tank, pairs: [Pair], oldest: Crater?) {
  require lineup.is_made_in(tank), oldest == evidence.settled_oldest(pairs, lineup.craters)
  claim if lineup.is_followed_in(tank) { ends_fairly(pairs, oldest, lineup.craters, tank.impacts) }

  if lineup.is_followed_in(tank) {
    prove tank.impacts[0].x == F64(lineup.craters[0].middle)
    prove every turn, crater in lineup.craters {
      was_dug_first(crater, tank.impacts) == (turn == 0)
    }
  }
}

pub fn Challenge.new(round: Size, edit chance: random.Rng) -> Challenge {
  Challenge { origin: :random(round), lineup: Lineup(craters_in(round), edit chance) }
}

pub fn Challenge.linked(sent: Link) -> Challenge {
  Challenge { origin: :class(sent), lineup: sent.lineup }
}

pub fn Challenge.next_round(self) -> Size {
  if @origin is :random(round) { round + 1 } else { 1 }
}

// The first round has three craters, and later ones have four and five in turn.
fn craters_in(round: Size) -> CraterCount {
  if round <= 1 { 3 } else { 4 + round % 2 }
}

pub fn Challenge.is_class(self) -> Bool { @origin is :class(_) }

pub fn Challenge.is_hidden(self) -> Bool { @quiz is none }

pub fn Challenge.pair(self) -> Pair? { (try @quiz).pair() }

pub fn Challenge.is_asking(self) -> Bool { @quiz?.is_over() == false }

pub fn Challenge.is_over(self) -> Bool { @quiz?.is_over() == true }

// Lowers the curtain, and once it's down, makes the craters as fast as a frame allows. Returns
// false if they're a link's, and don't give the challenge that it was copied from.
pub fn Challenge.prepare(
  edit self,
  edit tank: Tank,
  seconds: F64,
  edit chance: random.Rng,
) -> Bool {
  require @is_hidden()
  claim @origin == old @origin and (result or (@is_class() and @is_hidden()))

  // This is the only place where a challenge gets its questions.
  claim if @quiz is some(made) {
    made.pairs.size >= 2 and made.marks.is_empty() and every asked in made.pairs {
      asked.is_visible_in(tank.bed)
        and not evidence.is_misleading(tank.bed, asked.older, asked.younger)
    }
  }

  claim if old @is_staged_in(tank) { @is_staged_in(tank) }
  claim if old @lineup.gives(tank.bed.pigments) { @lineup.gives(tank.bed.pigments) }

  @curtain = min(@curtain + seconds / curtain_seconds, 1.0)
  if @curtain < 1.0 { return true }

  for _ in 0..(seconds * hidden_ticks_per_second).to_int_clamped(1, 10) {
    @lineup.throw_next(edit tank)
    tank.step()
  }

  if not @lineup.is_made_in(tank) { return true }
  fair = Quiz(tank.bed, @lineup.craters)
  prove every asked in fair.pairs {
    if @lineup.is_followed_in(tank) { is_fair(asked, tank.bed, tank.impacts) }
  } by {
    stones_fell_in_order(@lineup, tank, asked)
  }

  proof first_stone_dug_oldest(@lineup, tank, fair.pairs, fair.oldest)
  made = Link.of(@lineup, tank.bed, fair.pairs)
  match @origin {
    :class(sent) if made != sent => return false
    :random(round) if made is none => {
      @lineup = Lineup(craters_in(round), edit chance)
      tank = Tank(@lineup.pour())
    }
    else => (@quiz, @link) = (fair, made)
  }

  true
}

pub fn Challenge.raise_curtain(edit self, seconds: F64) {
  @curtain = max(@curtain - seconds / curtain_seconds, 0.0)
}

pub fn Challenge.answer(edit self, older: Crater) {
  if edit @quiz is some(open) { open.answer(older) }
}

pub fn Challenge.move_on(edit self) {
  if edit @quiz is some(open) { open.move_on() }
}
