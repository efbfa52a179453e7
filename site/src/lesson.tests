import random
import extra/gestures
import ./commands { obey }
import ./captions
import ./codes { first_code }
import ./helpers {
  expect_pair_in_view, is_in_window, place, run_for, tap, try_out, wait_for_craters,
}
import ./plan { Span }
import ./readout { Readout }
import ./bed

fn wait_for_curtain(edit world: World) {
  wait_for_craters(edit world)
  run_for(edit world, 1)
}

fn answer_pairs(edit world: World) {
  while world.challenge()?.pair() is some(asked) {
    obey(edit world, :answer(asked.older))
    obey(edit world, :move_on)
  }
}

fn answer_all(edit world: World) {
  answer_pairs(edit world)
  if world.challenge()?.quiz?.findings.oldest is some(first) {
    obey(edit world, :answer(first))
    obey(edit world, :move_on)
  }
}

fn expect_whole_tank_in_view(world: World) {
  for x in [0.0, 640.0] {
    for y in [0, world.tank().bed.peak()] { expect is_in_window(world.camera, point(x, F64(y))) }
  }
}

test "no stone falls until the curtain is down, and nothing behind it can be traced" {
  var world = World()
  obey(edit world, :enter(:challenge))
  while world.tank().stones.is_empty() {
    expect world.tank().is_still() or world.challenge()?.curtain == 1.0
    world.advance(0.05)
  }

  obey(edit world, :spotlight(:chalk))
  tap(edit world, 320.0, 50.0)
  expect captions.for_world(world) is none
}

test "a pupil can trace grains, but can't disturb the evidence" {
  var world = World()
  obey(edit world, :enter(:challenge))
  wait_for_curtain(edit world)
  bed = copy world.tank().bed
  for command in [commands.Command.smooth, :undo, :replay, :choose_pattern(:moon), :move_on] {
    obey(edit world, command)
  }

  tap(edit world, 320.0, 220.0)
  tap(edit world, 320.0, 50.0)
  run_for(edit world, 3)
  expect world.tank().bed == bed and world.display.traced is not none
}

test "after the last answer, the same craters are made again in the open" {
  var world = World()
  obey(edit world, :enter(:challenge))
  wait_for_curtain(edit world)
  bed = copy world.tank().bed
  answer_all(edit world)
  expect world.tank().stones.is_empty()
  run_for(edit world, 20)
  expect world.tank().bed == bed
}

test "as the stones are thrown again, a grain can be caught in the air" {
  var world = World()
  obey(edit world, :enter(:challenge))
  wait_for_curtain(edit world)
  answer_all(edit world)
  while not world.tank().bed.loose.any(it => it.motion.y > 200.0) { world.advance(0.05) }
  flying = copy (world.tank().bed.loose.max_by(it => it.motion.y) else panic("no curtain"))
  tap(edit world, flying.motion.x, flying.motion.y)
  expect world.display.traced?.journey.grain == flying.grain
}

test "rounds have more craters as they go, and leaving brings back the person's own" {
  set_time_limit(120s)
  var world = World(each(0..4))
  tap(edit world, 200.0, 220.0)
  run_for(edit world, 6)
  own = copy world.tank().bed
  obey(edit world, :enter(:challenge))
  for craters in [3, 4, 5, 4] {
    wait_for_curtain(edit world)
    expect world.tank().stones.size == craters
    obey(edit world, :next_round)
  }

  obey(edit world, :enter(:throwing))
  expect world.tank().bed == own and world.challenge() is none
}

// This seed's first craters give too few questions.
test "when a bed is poured again behind the curtain, the tally is of the new one" {
  var world = World(26)
  obey(edit world, :enter(:challenge))
  obey(edit world, :spotlight(world.challenge()?.lineup.craters[0].pigment))
  first = copy world.challenge()?.lineup
  while world.challenge()?.lineup == first {
    expect world.is_hidden()
    world.advance(0.05)
  }

  expect Readout.of(world).stock == world.tank().bed.stock()
  expect world.display.spotlight is none
}

test "a finger that's still down when the next round starts traces nothing behind its curtain" {
  var world = World()
  obey(edit world, :enter(:challenge))
  wait_for_curtain(edit world)
  obey(edit world, :press(world.camera.to_window(point(320.0, 50.0))))
  expect world.display.traced is not none

  obey(edit world, :next_round)
  obey(edit world, :point_at(world.camera.to_window(point(320.0, 140.0))))
  expect world.display.traced is none
}

test "going straight from a question to Paint ends the round, and a stroke then paints" {
  var world = World()
  obey(edit world, :enter(:challenge))
  wait_for_curtain(edit world)
  obey(edit world, :enter(:painting))
  expect world.challenge() is none and world.tank() == World().tank()

  obey(edit world, :choose_paint(:clay))
  tap(edit world, 320.0, 100.5)
  expect world.tank().bed.count(:clay) == 3 * 640
}

// These are the canvases in windows of 1280 by 720, 390 by 844 and 932 by 320.
test "in rounds 1 to 3, the view comes to rest on each question's craters and their overlap" {
  set_time_limit(240s)
  (width, height) = each((1280.0, 602.0), (390.0, 674.0), (932.0, 190.0))
  var world = World(each(0..3))
  world.camera.resize(width, height)
  obey(edit world, :enter(:challenge))
  for _ in 1..=3 {
    wait_for_craters(edit world)
    while world.challenge()?.pair() is some(asked) {
      for _ in 0..2 {
        run_for(edit world, 3)
        expect_pair_in_view(world)
      }

      obey(edit world, :answer(asked.younger))
      obey(edit world, :move_on)
    }

    obey(edit world, :next_round)
  }
}

test "wherever a pupil has moved the view, the next question is brought into it" {
  set_time_limit(240s)
  seed = each(0..4)
  var world = World(seed), chance = random.new(seed)
  world.camera.resize(F64(chance.between(320, 1920)), F64(chance.between(400, 1100)))
  obey(edit world, :enter(:challenge))
  for _ in 0..8 {
    if world.challenge()?.pair() is some(asked) { obey(edit world, :answer(asked.older)) }
    (x, y) = (chance.float() * world.camera.width, chance.float() * world.camera.height)
    obey(edit world, :move_camera(gestures.Motion { x, y, scale: 1.0 + chance.float() * 8.0 }))
    obey(edit world, :move_on)
    if world.challenge()?.quiz?.asks_for_oldest() == true {
      run_for(edit world, 3)
      expect_whole_tank_in_view(world)
      answer_all(edit world)
    }

    if world.challenge()?.is_over() == true { obey(edit world, :next_round) }
    wait_for_craters(edit world)
    run_for(edit world, 3)
    expect_pair_in_view(world)
  }
}

test "a link puts every grain where the teacher's try did, at any frame rate" {
  set_time_limit(120s)
  var teacher = World(), pupil = World(7, layers: Layers.of(:moon))
  place(edit teacher, [(:medium, 320), (:medium, 500), (:medium, 140)])
  try_out(edit teacher)
  expect teacher.trial()?.answers?.findings.link?.code() == first_code

  frame = each(0.004, 0.05)
  obey(edit pupil, :demonstrate(true))
  obey(edit pupil, :open_link(first_code))
  while pupil.is_hidden() {
    expect pupil.tank().is_still() or pupil.challenge()?.curtain == 1.0
    pupil.advance(frame)
  }

  expect pupil.tank().bed == teacher.tank().bed
  expect pupil.challenge()?.quiz?.findings.pairs == teacher.trial()?.answers?.findings.pairs
}

test "any plan that gives a link opens as it was tried, and any other is refused" {
  set_time_limit(240s)
  var teacher = World(), pupil = World(), chance = random.new(each(0..8))
  var sites = [120, 320, 520].map(x => (Span.all[chance.below(3)], x + chance.between(-20, 20)))
  chance.shuffle(edit sites)
  place(edit teacher, sites)
  try_out(edit teacher)
  tried = teacher.trial() else panic("no try")
  found = tried.answers?.findings else panic("no key")
  obey(
    edit pupil,
    :open_link((found.link else Link { lineup: tried.lineup, fingerprint: 0 }).code()),
  )
  wait_for_curtain(edit pupil)
  expect pupil.is_link_refused == (found.link is none)
  expect pupil.tank().bed
    == if found.link is none { World().tank().bed } else { teacher.tank().bed }
  expect found.link is none or pupil.challenge()?.quiz?.findings.pairs == found.pairs
}

// That's how a link from a version of the page with other physics would look.
test "a link whose sand comes out otherwise is refused, and the person's own tank comes back" {
  var world = World()
  tap(edit world, 200.0, 220.0)
  run_for(edit world, 6)
  own = copy world.tank().bed
  sent = Link.read(first_code) else panic("no link")
  obey(edit world, :open_link(Link { ..sent, fingerprint: sent.fingerprint ^ 1 }.code()))
  while world.is_hidden() {
    expect world.challenge()?.lineup == sent.lineup
    world.advance(0.05)
  }

  expect world.is_link_refused and world.mode() == :throwing
  expect world.tank().bed == own and world.can_undo() and world.take_chosen() is none
}

test "wherever a pupil leaves a class challenge, it goes on from there to the same end" {
  set_time_limit(240s)
  var steady = World(), world = World(), chance = random.new(each(0..2))
  obey(edit steady, :open_link(first_code))
  wait_for_curtain(edit steady)

  obey(edit world, :open_link(first_code))
  while not (world.challenge()?.is_over() == true
      and world.tank().stones.size == 3
      and world.tank().is_still()) {
    run_for(edit world, 1)
    if world.challenge() is some(asking) and asking.is_asking() {
      expect world.tank().bed == steady.tank().bed
      wrong = asking.pair()?.younger else asking.lineup.craters[1]
      obey(edit world, if asking.quiz?.mark() is none { :answer(wrong) } else { :move_on })
    }

    (round, tank) = (copy world.challenge(), copy world.tank())
    obey(edit world, :enter([Mode.throwing, :painting, :setting][chance.below(3)]))
    obey(edit world, :choose_pace(:paused))
    run_for(edit world, 1)
    obey(edit world, :enter(:challenge))
    expect world.challenge() == round and world.tank() == tank
  }

  expect world.challenge()?.quiz?.marks == [false, false, false]
    and world.tank().bed == steady.tank().bed
}

test "leaving a class challenge gives no glimpse of the craters behind its curtain" {
  var world = World()
  obey(edit world, :open_link(first_code))
  run_for(edit world, 2)
  for mode in [Mode.throwing, :challenge, :throwing] {
    obey(edit world, :enter(mode))
    expect world.challenge()?.curtain == 1.0
      or world.display.film.before == World().display.film.before
  }
}

test "a class challenge is gone after Next round, or once another link is refused" {
  var world = World()
  obey(edit world, :open_link(first_code))
  wait_for_curtain(edit world)
  obey(edit world, each(commands.Command.next_round, :open_link("damaged")))
  for mode in [Mode.throwing, :challenge] { obey(edit world, :enter(mode)) }
  expect world.challenge()?.origin == :random(1)
}

test "the last question shows the whole tank, moves no grain, and takes only its first answer" {
  set_time_limit(120s)
  var world = World()
  obey(edit world, :open_link(first_code))
  wait_for_curtain(edit world)
  bed = copy world.tank().bed
  craters = copy (world.challenge()?.lineup.craters else panic("no round"))
  answer_pairs(edit world)
  for command in [commands.Command.move_on, :smooth, :undo, :replay] { obey(edit world, command) }
  run_for(edit world, 3)
  expect_whole_tank_in_view(world)

  chosen = craters[each(0..3)]
  for crater in [chosen, craters[0], craters[1]] { obey(edit world, :answer(crater)) }
  run_for(edit world, 3)
  expect world.challenge()?.quiz?.marks == [true, true, chosen.middle == 320]
  expect world.tank().bed == bed and world.challenge()?.is_over() == false

  obey(edit world, :move_on)
  expect world.challenge()?.is_over() == true and world.tank().stones.is_empty()
}

test "a random round asks for the oldest just if one crater was never a pair's younger" {
  set_time_limit(240s)
  var world = World(3), kinds = Set<Bool>()
  obey(edit world, :enter(:challenge))
  for _ in 0..12 {
    wait_for_curtain(edit world)
    var left = world.tank().impacts.map(it => it.x)
    while world.challenge()?.pair() is some(asked) {
      left.retain(x => x != F64(asked.younger.middle))
      for command in [commands.Command.answer(asked.older), :move_on] { obey(edit world, command) }
    }

    round = copy (world.challenge() else panic("no round"))
    expect round.is_over() == (left.size > 1)
    kinds.add(round.is_over())
    if not round.is_over() {
      obey(edit world, :answer(round.lineup.craters.filter(it => F64(it.middle) == left[0])[0]))
      expect world.challenge()?.quiz?.mark() == true and world.tank().impacts[0].x == left[0]
    }

    obey(edit world, :next_round)
  }

  expect kinds.size == 2
}

// The sand that's on show after each second of a link's round, the same round thrown again, and a
// try.
fn errands(edit world: World) -> List<bed.Tally> {
  var tallies = List<bed.Tally>()
  obey(edit world, :open_link(first_code))
  for stage in 0..3 {
    if stage == 1 { answer_all(edit world) }
    if stage == 2 {
      place(edit world, [(:medium, 320), (:medium, 500), (:medium, 140)])
      obey(edit world, :try_plan)
    }

    for _ in 0..5 {
      run_for(edit world, 1)
      tallies.push(world.tank().bed.tally())
    }
  }

  tallies
}

test "a challenge and a try run at full speed, whatever the speed of the person's own tank" {
  set_time_limit(120s)
  pace = each(Pace.paused, :slow)
  var world = World(), playing = World()
  obey(edit world, :choose_pace(pace))
  expect errands(edit world) == errands(edit playing)
  obey(edit world, :enter(:throwing))
  expect world.settings.pace == pace
}

test "a replay's slow motion ends at any change of tab, but a pause during it lasts" {
  (mode, is_paused) = (each(Mode.painting, :challenge, :setting), each(false, true))
  var world = World()
  for command in [commands.Command.open_link(first_code), :enter(:throwing)] {
    obey(edit world, command)
  }

  tap(edit world, 320.0, 200.0)
  obey(edit world, :replay)
  if is_paused { obey(edit world, :choose_pace(:paused)) }
  for next in [mode, :throwing] { obey(edit world, :enter(next)) }
  expect world.settings.pace == if is_paused { :paused } else { :normal }
}
