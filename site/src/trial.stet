// A teacher's try of a plan: its stones are thrown in plain sight, and then it has an answer key.
import ./answer_key { AnswerKey }
import ./challenge { is_fair }
import ./secret { Secret }
import ./tank { Tank }

// There's no `answers` until the sand is still.
pub type Trial { pub readonly secret: Secret, pub readonly answers: AnswerKey? = none }

pub spec fn Trial.is_staged_in(self, tank: Tank) -> Bool {
  @secret.is_followed_in(tank)
    and if @answers is some(made) {
      tank.is_still() and every asked in made.questions { is_fair(asked, tank.bed, tank.impacts) }
    }
}

pub fn Trial.new(take secret: Secret) -> Trial { Trial { secret } }

pub fn Trial.advance(edit self, edit tank: Tank) {
  claim @secret == old @secret and identical(tank.bed, old tank.bed)
  claim if old @is_staged_in(tank) { @is_staged_in(tank) }

  if @answers is not none { return }
  @secret.throw_next(edit tank)
  if @secret.is_made_in(tank) { @answers = AnswerKey.of(tank.bed, @secret.craters) }
}
