// One round of the challenge: a curtain falls, stones are thrown behind it, and it rises on a quiz.
import random
import ./evidence { Crater, Question }
import ./quiz { Quiz }
import ./secret { CraterCount, Secret }
import ./tank { Tank }

const curtain_seconds = 0.7
const hidden_ticks_per_second = 360.0
const fewest_questions = 2

// There's no `quiz` until the craters are made. `curtain` runs from 0.0, raised, to 1.0.
pub type Challenge {
  pub readonly round: Size,
  pub readonly secret: Secret,
  pub readonly quiz: Quiz? = none,
  pub readonly curtain: F64 = 0.0,
}

pub fn Challenge.new(round: Size, edit chance: random.Rng) -> Challenge {
  Challenge { round, secret: Secret(craters_in(round), edit chance) }
}

// The first round has three craters, and later ones have four and five in turn.
fn craters_in(round: Size) -> CraterCount {
  if round <= 1 { 3 } else { 4 + round % 2 }
}

pub fn Challenge.is_hidden(self) -> Bool { @quiz is none }

pub fn Challenge.question(self) -> Question? { (try @quiz).question() }

pub fn Challenge.is_over(self) -> Bool { not @is_hidden() and @question() is none }

// Lowers the curtain, and once it's down, makes the craters as fast as a frame allows.
pub fn Challenge.prepare(edit self, edit tank: Tank, seconds: F64, edit chance: random.Rng) {
  require @is_hidden()

  // This is the only place where a challenge gets its questions.
  claim if @quiz is some(made) {
    made.questions.size >= 2 and every asked in made.questions {
      asked.is_visible_in(tank.bed)
        and not evidence.is_misleading(tank.bed, asked.older, asked.younger)
    }
  }

  @curtain = min(@curtain + seconds / curtain_seconds, 1.0)
  if @curtain < 1.0 { return }

  for _ in 0..(seconds * hidden_ticks_per_second).to_int_clamped(1, 10) {
    @secret.throw_next(edit tank)
    tank.step()
  }

  if not @secret.is_made_in(tank) { return }
  fair = Quiz(tank.bed, @secret.craters)
  if fair.questions.size >= fewest_questions {
    @quiz = fair
  } else {
    @secret = Secret(craters_in(@round), edit chance)
    tank = Tank(@secret.pour())
  }
}

pub fn Challenge.raise_curtain(edit self, seconds: F64) {
  @curtain = max(@curtain - seconds / curtain_seconds, 0.0)
}

pub fn Challenge.answer(edit self, older: Crater) {
  if edit @quiz is some(open) { open.answer(older) }
}

pub fn Challenge.move_on(edit self) {
  if edit @quiz is some(open) { open.move_on() }
}
