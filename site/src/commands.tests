import random
import ./captions
import ./codes { first_code }
import ./evidence { Pair }
import ./grain { Grain }
import ./helpers { any_pixel, drag, run_for, tap, wait_for_craters }
import ./places { point }
import ./readout { Readout }
import ./snapshot { Snapshot }

test "a pause holds a stone in the air, and slow motion lets it creep" {
  var world = World()
  tap(edit world, 200.0, 250.0)
  obey(edit world, :choose_pace(:paused))
  run_for(edit world, 1)
  expect world.tank().incoming[0].motion.y.round() == 250.0

  obey(edit world, :choose_pace(:slow))
  run_for(edit world, 1)
  expect 160.0 < world.tank().incoming[0].motion.y < 200.0
}

test "a drag through the sand traces the grain where it ends, and a hover doesn't change that" {
  var world = World()
  drag(edit world, point(100.5, 140.5), point(300.5, 100.5))
  obey(edit world, :point_at(world.camera.to_window(point(20.0, 20.0))))
  expect world.display.traced?.journey.start() == point(300.5, 100.5)
}

test "a flying grain that's touched during a pause is followed until it lands" {
  var world = World()
  tap(edit world, 320.0, 200.0)
  run_for(edit world, 1)
  obey(edit world, :choose_pace(:paused))
  flying = copy (world.tank().bed.loose.max_by(it => it.motion.y) else panic("no curtain"))
  tap(edit world, flying.motion.x, flying.motion.y)
  obey(edit world, :choose_pace(:normal))
  run_for(edit world, 5)
  expect world.tank().stones.size == 1 and world.display.traced?.journey.grain == flying.grain
  expect flying.motion.y > 200.0
    and world.display.traced is some(traced)
    and traced.journey.end().y < 170.0
}

// Where the shader puts a grain in this frame.
fn drawn_place(world: World, it: Grain) -> Point {
  film = world.display.film
  (from, to) = (snapshot.place_in(film.before.grains[it]), snapshot.place_in(film.after.grains[it]))
  place = from.mix(to, F32(film.blend))
  point(F64(place.x), F64(place.y))
}

test "during a pause, a flying grain is traced by touching it where it's drawn" {
  var world = World()
  tap(edit world, 320.0, 200.0)
  run_for(edit world, 1)
  obey(edit world, :choose_pace(:paused))
  world.advance(0.05)
  flying = copy (world.tank().bed.loose.first_where(it => 180.0 < it.motion.y < 190.0)
    else panic("no curtain"))
  drawn = drawn_place(world, flying.grain)
  tap(edit world, drawn.x, drawn.y)
  expect world.display.traced?.journey.grain == flying.grain
}

test "whenever the sand is paused, a touch traces the grain that's drawn there, and marks it there" {
  set_time_limit(120s)
  var world = World(), chance = random.new(1)
  for x in [250.0, 400.0] { tap(edit world, x, 200.0) }
  while not world.tank().is_still() {
    obey(edit world, :choose_pace(if chance.below(3) == 0 { :slow } else { :normal }))
    for _ in 0..8 { world.advance(chance.float() * 0.05) }
    obey(edit world, :choose_pace(:paused))
    world.advance(0.02)
    for _ in 0..min(world.tank().bed.loose.size, 10) {
      touch =
        drawn_place(world, world.tank().bed.loose[chance.below(world.tank().bed.loose.size)].grain)
      tap(edit world, touch.x, touch.y)
      traced = world.display.traced?.journey else panic("nothing was traced")
      expect (drawn_place(world, traced.grain) - touch).length() < 0.75
      expect (drawn_place(world, traced.grain) - traced.end()).length() < 0.1
    }
  }
}

test "a replay is slow, keeps its traced grain, and puts every grain in the same place again" {
  var world = World()
  tap(edit world, 300.0, 200.0)
  run_for(edit world, 6)
  tap(edit world, 400.0, 153.0)
  (columns, traced) = (copy world.tank().bed.columns, copy world.display.traced)

  obey(edit world, :replay)
  run_for(edit world, 6)
  expect not world.tank().is_still()
  run_for(edit world, 20)
  expect world.tank().bed.columns == columns and world.settings.pace == :normal
  expect traced is not none and world.display.traced?.journey == traced?.journey
}

test "undo takes back one stone, and smoothing takes back all" {
  var world = World()
  tap(edit world, 300.0, 200.0)
  run_for(edit world, 6)
  after_one = copy world.tank().bed.columns
  tap(edit world, 100.0, 200.0)
  run_for(edit world, 1)

  obey(edit world, :undo)
  expect world.tank().bed.columns == after_one
  obey(edit world, :smooth)
  expect world.tank() == World().tank()
}

test "a tank takes a hundred stones, and then says that it's full" {
  var world = World()
  for _ in 0..105 { tap(edit world, 300.0, 200.0) }
  expect world.tank().incoming.size == 100
  expect captions.hint(world) == "That's all the stones. Smooth the bed to get them back."
}

test "a quick stroke paints every depth that it crosses, right across the tank" {
  var world = World()
  obey(edit world, :enter(:painting))
  obey(edit world, :choose_paint(:clay))
  drag(edit world, point(50.0, 129.5), point(60.0, 109.5))
  expect world.layers().colors[19..=41].all(color => color == :clay)
  expect world.tank().bed.count(:clay) == 23 * 640 and world.tank().is_still()
}

test "painting the air changes nothing" {
  var world = World()
  obey(edit world, :enter(:painting))
  tap(edit world, 50.0, 200.0)
  expect world.tank() == World().tank()
}

test "Paint shows a level bed, and the craters come back unless other layers were painted" {
  (has_painted, by_way_of) = (each(false, true), each(Mode.painting, :challenge, :setting))
  var world = World()
  tap(edit world, 300.0, 200.0)
  run_for(edit world, 3)
  cratered = copy world.tank()
  obey(edit world, :enter(:painting))
  expect world.tank() == World().tank()

  if has_painted { obey(edit world, :choose_pattern(:moon)) }
  for mode in [by_way_of, :throwing] { obey(edit world, :enter(mode)) }
  expect world.tank().bed == if has_painted { Layers.of(:moon).pour() } else { cratered.bed }
  expect Readout.of(world).can_undo == not has_painted
}

test "new layers aren't left dimmed for a color that they don't have" {
  var world = World()
  for command in [Command.enter(:painting), :spotlight(:jade), :choose_pattern(:moon)] {
    obey(edit world, command)
  }

  expect world.display.spotlight is none
}

fn any_command(world: World, edit chance: random.Rng) -> Command {
  pixel = any_pixel(edit chance)
  choices: List<Command> = [
    :press(pixel),
    :press(pixel),
    :point_at(pixel),
    :release,
    :release,
    :leave,
    :zoom_by(chance.float() * 2.0),
    :choose_weight(Weight.all[chance.below(3)]),
    :choose_pace(Pace.all[chance.below(3)]),
    :spotlight(:jade),
    :replay,
    :undo,
    :smooth,
    :demonstrate(true),
    :enter(Mode.all[chance.below(4)]),
    :choose_span(Span.all[chance.below(3)]),
    :adjust(Adjustment.all[chance.below(5)]),
    :choose_pattern(Pattern.all[chance.below(4)]),
    :try_plan,
    :edit_plan,
    :open_link(if chance.below(3) == 0 { "damaged" } else { first_code }),
    :move_on,
    :next_round,
    :choose_paint(Pigment.all[chance.below(9)]),
    :move_camera(gestures.Motion { x: pixel.x, y: pixel.y, dx: 40.0, scale: 0.5 + chance.float() }),
    if world.challenge() is some(round) {
      :answer(round.pair()?.younger else round.lineup.craters[chance.below(3)])
    } else {
      :leave
    },
  ]
  choices[chance.below(choices.size)]
}

test "whatever a person does, nothing panics, and the picture is of the tank as it is" {
  set_time_limit(180s)
  var world = World(), chance = random.new(each(0..6))
  for _ in 0..150 {
    obey(edit world, any_command(world, edit chance))
    for _ in 0..chance.below(12) { world.advance(0.05) }
    expect world.is_hidden() or world.display.film.after.grains == Snapshot.of(world.tank()).grains
    expect Readout.of(world).stock.sum(line => line.grains) == 96_000
    expect_rules(world)
  }
}

// Random commands seldom wait for the curtain, so these runs do, and don't often leave the round.
test "whatever a pupil does, the evidence for each question stays in the picture" {
  set_time_limit(300s)
  seed = each(0..4)
  var world = World(seed), chance = random.new(seed), checked = 0
  for _ in 0..300 {
    if world.challenge()?.is_asking() != true and chance.below(8) == 0 {
      obey(edit world, if world.challenge() is none { :enter(:challenge) } else { :next_round })
      wait_for_craters(edit world)
    }

    command = any_command(world, edit chance)
    if command is :enter(_) | :next_round | :open_link(_) and chance.below(5) > 0 { continue }
    obey(edit world, command)
    expect_rules(world)
    for _ in 0..chance.below(6) { world.advance(0.05) }
    expect_rules(world)
    if world.challenge()?.pair() is not none { checked += 1 }
  }

  expect checked > 100
}

// This goes by what the page is given to show, and uses none of the code that judges the evidence.
fn expect_rules(world: World) {
  shown = Readout.of(world)
  if world.is_hidden() {
    expect world.display.traced is none
      and (world.tank().stones.is_empty() or shown.challenge?.curtain == 1.0)
    return
  }

  words = world.display.film.after.grains
  var counts = List.filled(Pigment.all.size, 0)
  for word in words { counts[snapshot.pigment_in(word)] += 1 }
  expect shown.stock.all(line => line.grains == counts[Int(line.pigment)])

  if world.display.traced?.journey is some(journey) {
    expect journey.start() == point(F64(journey.grain % 640) + 0.5, F64(journey.grain / 640) + 0.5)
    drawn = snapshot.place_in(words[journey.grain])
    expect (journey.end() - point(F64(drawn.x), F64(drawn.y))).length() < 0.1
  }

  if shown.challenge?.is_asking() == true {
    expect shown.tally.moving == 0 and world.display.film.before.grains == words
    if shown.challenge?.quiz?.findings.oldest is some(first) {
      expect world.tank().impacts[0].x == F64(first.middle)
    }
  }

  if shown.challenge?.pair() is some(asked) {
    expect_overlap(words, asked)
    middles = [asked.older, asked.younger].map(crater => F64(crater.middle))
    expect world.tank().impacts.map(it => it.x).filter(x => middles.has(x)) == middles
  }
}

fn expect_overlap(words: [u32], asked: Pair) {
  expect asked.to - asked.from >= 10
  for crater in [asked.older, asked.younger] {
    expect asked.to <= crater.middle - crater.radius or asked.from > crater.middle + crater.radius
  }

  framed = words.filter(word => F32(asked.from) < snapshot.place_in(word).x < F32(asked.to))
  for column in asked.from..asked.to {
    lower = heights_of(framed, column, asked.older.pigment)
    upper = heights_of(framed, column, asked.younger.pigment)
    expect lower.size >= 3 and upper.size >= 3
    expect lower.all(low => upper.all(high => low < high))
  }
}

fn heights_of(words: [u32], column: Int, pigment: Pigment) -> List<F32> {
  words
    .filter(word => Pigment.all[snapshot.pigment_in(word)] == pigment)
    .map(word => snapshot.place_in(word))
    .filter(place => place.x == F32(column) + 0.5)
    .map(place => place.y)
}
