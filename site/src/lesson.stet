// Stages a challenge in the world: which tank is on show, and where the camera looks.
import ./challenge { Challenge }
import ./evidence { Crater }
import ./grain { bed_depth }
import ./places { point }
import ./tank { Tank }
import ./world { World }

pub fn start_round(edit world: World) {
  next = Challenge((world.challenge?.round else 0) + 1, edit world.chance)
  world.show(Tank(next.secret.pour()))
  world.challenge = next
  world.settings.spotlight = none
  world.set_pace(:normal)
  world.camera.pull_back()
}

pub fn advance(edit world: World, seconds: F64) {
  edit round = world.challenge else return
  if not round.is_hidden() {
    round.raise_curtain(seconds)
    if round.is_over() { round.secret.throw_next(edit world.tank) }
    return
  }

  planned = copy round.secret
  round.prepare(edit world.tank, seconds, edit world.chance)

  // Craters that give too few questions are planned again, in a bed of other colors.
  if round.secret != planned {
    (world.stock, world.settings.spotlight) = (world.tank.bed.stock(), none)
  }

  if round.is_hidden() { return }
  world.cut()
  frame_question(edit world)
}

pub fn answer(edit world: World, older: Crater) {
  if edit world.challenge is some(round) { round.answer(older) }
  (world.traced, world.settings.spotlight) = (none, none)
  frame_question(edit world)
}

// After the last question, the bed is smoothed, and the stones are thrown again in plain sight.
pub fn move_on(edit world: World) {
  edit round = world.challenge else return
  round.move_on()
  if round.is_over() {
    fresh = Tank(round.secret.pour())
    world.show(fresh)
  }

  frame_question(edit world)
}

// Shows both craters, and the place where their debris overlaps.
fn frame_question(edit world: World) {
  asked = world.challenge?.question() else return world.camera.pull_back()
  var left = asked.from, right = asked.to
  for crater in [asked.older, asked.younger] {
    left = min(left, crater.middle - crater.radius)
    right = max(right, crater.middle + crater.radius)
  }

  world.camera.frame(point(F64(left + right) / 2.0, bed_depth + 15), F64(right - left + 60))
}
