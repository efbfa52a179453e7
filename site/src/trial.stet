// A teacher's try of a plan: its stones are thrown in plain sight, and then it has an answer key.
import ./answer_key { AnswerKey }
import ./findings { Findings }
import ./lineup { Lineup }
import ./tank { Tank }

// There are no `answers` until the sand is still.
pub type Trial { pub readonly lineup: Lineup, pub readonly answers: AnswerKey? = none }

// The stones are its own, and its findings hold.
pub spec fn Trial.is_staged_in(self, tank: Tank) -> Bool {
  @lineup.is_followed_in(tank)
    and if @answers is some(made) { made.findings.hold_in(tank, @lineup) }
}

pub fn Trial.new(take lineup: Lineup) -> Trial { Trial { lineup } }

pub fn Trial.advance(edit self, edit tank: Tank) {
  claim @lineup == old @lineup and identical(tank.bed, old tank.bed)
  claim if old @is_staged_in(tank) { @is_staged_in(tank) }

  if @answers is not none { return }
  @lineup.throw_next(edit tank)
  if not @lineup.is_made_in(tank) { return }
  @answers = AnswerKey.of(Findings.of(@lineup, tank), tank.bed, @lineup.craters)
}
