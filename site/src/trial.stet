// A teacher's try of a plan: its stones are thrown in plain sight, and then it has an answer key.
import ./answer_key { AnswerKey }
import ./challenge { ends_fairly, is_fair }
import ./link { Link }
import ./secret { Secret }
import ./tank { Tank }

// There are no `answers` until the sand is still, and no `link` unless they're enough.
pub type Trial {
  pub readonly secret: Secret,
  pub readonly answers: AnswerKey? = none,
  pub readonly link: Link? = none,
}
  claim (@link is not none) == (@answers is some(made) and made.questions.size >= 2)

pub spec fn Trial.is_staged_in(self, tank: Tank) -> Bool {
  @secret.is_followed_in(tank)
    and if @answers is some(made) {
      tank.is_still()
        and (every asked in made.questions { is_fair(asked, tank.bed, tank.impacts) })
        and ends_fairly(made.questions, made.oldest, @secret.craters, tank.impacts)
        and if @link is some(sent) { sent.is_of(@secret, tank.bed, made.questions) }
    }
}

pub fn Trial.new(take secret: Secret) -> Trial { Trial { secret } }

pub fn Trial.advance(edit self, edit tank: Tank) {
  claim @secret == old @secret and identical(tank.bed, old tank.bed)
  claim if old @is_staged_in(tank) { @is_staged_in(tank) }

  if @answers is not none { return }
  @secret.throw_next(edit tank)
  if not @secret.is_made_in(tank) { return }
  made = AnswerKey.of(tank.bed, @secret.craters)
  prove every asked in made.questions {
    if @secret.is_followed_in(tank) { is_fair(asked, tank.bed, tank.impacts) }
  } by {
    challenge.stones_fell_in_order(@secret, tank, asked)
  }

  proof challenge.first_stone_dug_oldest(@secret, tank, made.questions, made.oldest)
  (@link, @answers) = (Link.of(@secret, tank.bed, made.questions), made)
}
