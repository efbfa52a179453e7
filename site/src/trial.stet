// A teacher's try of a plan: its stones are thrown in plain sight, and then it has an answer key.
import ./answer_key { AnswerKey }
import ./challenge { ends_fairly, is_fair }
import ./link { Link }
import ./lineup { Lineup }
import ./tank { Tank }

// There are no `answers` until the sand is still, and no `link` unless they're enough.
pub type Trial {
  pub readonly lineup: Lineup,
  pub readonly answers: AnswerKey? = none,
  pub readonly link: Link? = none,
}
  claim (@link is not none) == (@answers is some(made) and made.pairs.size >= 2)

pub spec fn Trial.is_staged_in(self, tank: Tank) -> Bool {
  @lineup.is_followed_in(tank)
    and if @answers is some(made) {
      tank.is_still()
        and (every asked in made.pairs { is_fair(asked, tank.bed, tank.impacts) })
        and ends_fairly(made.pairs, made.oldest, @lineup.craters, tank.impacts)
        and if @link is some(sent) { sent.is_of(@lineup, tank.bed, made.pairs) }
    }
}

pub fn Trial.new(take lineup: Lineup) -> Trial { Trial { lineup } }

pub fn Trial.advance(edit self, edit tank: Tank) {
  claim @lineup == old @lineup and identical(tank.bed, old tank.bed)
  claim if old @is_staged_in(tank) { @is_staged_in(tank) }

  if @answers is not none { return }
  @lineup.throw_next(edit tank)
  if not @lineup.is_made_in(tank) { return }
  made = AnswerKey.of(tank.bed, @lineup.craters)
  prove every asked in made.pairs {
    if @lineup.is_followed_in(tank) { is_fair(asked, tank.bed, tank.impacts) }
  } by {
    challenge.stones_fell_in_order(@lineup, tank, asked)
  }

  proof challenge.first_stone_dug_oldest(@lineup, tank, made.pairs, made.oldest)
  (@link, @answers) = (Link.of(@lineup, tank.bed, made.pairs), made)
}
