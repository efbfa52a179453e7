// One round of the challenge: a curtain falls, stones are thrown behind it, and it rises on a quiz.
import random
import ./evidence { Crater, Pair }
import ./findings { Findings }
import ./lineup { CraterCount, Lineup }
import ./link { Link }
import ./quiz { Quiz }
import ./tank { Tank }

const curtain_seconds = 0.7
const hidden_ticks_per_second = 360.0

// A class challenge is one that was opened from a link.
pub type Origin = random(round: Size) | class(Link)

// There's no `quiz` until the craters are made. `curtain` runs from 0.0, raised, to 1.0.
pub type Challenge {
  pub readonly origin: Origin,
  pub readonly lineup: Lineup,
  pub readonly quiz: Quiz? = none,
  pub readonly curtain: F64 = 0.0,
}
  claim if @quiz is some(open) { open.findings.link is not none }
  // A class challenge has its link's craters, and no quiz unless it came out as its sender's did.
  claim if @origin is :class(sent) {
    @lineup == sent.lineup and (@quiz is none or @quiz?.findings.link == sent)
  }

// The stones are its own, and its findings hold until the last question is left behind.
pub spec fn Challenge.is_staged_in(self, tank: Tank) -> Bool {
  @lineup.is_followed_in(tank)
    and if @quiz is some(open) and not open.is_over() { open.findings.hold_in(tank, @lineup) }
}

pub fn Challenge.new(round: Size, edit chance: random.Rng) -> Challenge {
  Challenge { origin: :random(round), lineup: Lineup(craters_in(round), edit chance) }
}

pub fn Challenge.linked(sent: Link) -> Challenge {
  Challenge { origin: :class(sent), lineup: sent.lineup }
}

pub fn Challenge.next_round(self) -> Size {
  if @origin is :random(round) { round + 1 } else { 1 }
}

// The first round has three craters, and later ones have four and five in turn.
fn craters_in(round: Size) -> CraterCount {
  if round <= 1 { 3 } else { 4 + round % 2 }
}

pub fn Challenge.is_class(self) -> Bool { @origin is :class(_) }

pub fn Challenge.is_hidden(self) -> Bool { @quiz is none }

pub fn Challenge.pair(self) -> Pair? { (try @quiz).pair() }

pub fn Challenge.is_asking(self) -> Bool { @quiz?.is_over() == false }

pub fn Challenge.is_over(self) -> Bool { @quiz?.is_over() == true }

// Lowers the curtain, and once it's down, makes the craters as fast as a frame allows. Returns
// false if they're a link's, and don't give the challenge that it was copied from.
pub fn Challenge.prepare(
  edit self,
  edit tank: Tank,
  seconds: F64,
  edit chance: random.Rng,
) -> Bool {
  require @is_hidden()
  claim @origin == old @origin and (result or (@is_class() and @is_hidden()))

  // This is the only place where a challenge gets its questions.
  claim if @quiz is some(made) {
    made.findings.pairs.size >= 2 and made.marks.is_empty() and every asked in made.findings.pairs {
      asked.is_visible_in(tank.bed)
        and not evidence.is_misleading(tank.bed, asked.older, asked.younger)
    }
  }

  claim if old @is_staged_in(tank) { @is_staged_in(tank) }
  claim if old @lineup.gives(tank.bed.pigments) { @lineup.gives(tank.bed.pigments) }

  @curtain = min(@curtain + seconds / curtain_seconds, 1.0)
  if @curtain < 1.0 { return true }

  for _ in 0..(seconds * hidden_ticks_per_second).to_int_clamped(1, 10) {
    @lineup.throw_next(edit tank)
    tank.step()
  }

  if not @lineup.is_made_in(tank) { return true }
  found = Findings.of(@lineup, tank)
  match @origin {
    :class(sent) if found.link != sent => return false
    :random(round) if found.link is none => {
      @lineup = Lineup(craters_in(round), edit chance)
      tank = Tank(@lineup.pour())
    }
    else => @quiz = Quiz(found)
  }

  true
}

pub fn Challenge.raise_curtain(edit self, seconds: F64) {
  @curtain = max(@curtain - seconds / curtain_seconds, 0.0)
}

pub fn Challenge.answer(edit self, older: Crater) {
  if edit @quiz is some(open) { open.answer(older) }
}

pub fn Challenge.move_on(edit self) {
  if edit @quiz is some(open) { open.move_on() }
}
