import random
import ./commands { obey }
import ./helpers { tap, wild_throw }
import ./places { point }
import ./snapshot

fn story(x: F64, y: F64, thrown_by: List<Int>) -> Text {
  story_of(Journey { grain: 0, path: [point(50.0, 50.0), point(x, y)], thrown_by })
}

test story {
  50.0, 50.0, []     => "It lies where it was poured."
  50.0, 47.0, []     => "Pushed but never thrown, it's now 3 mm lower."
  20.0, 62.0, [0]    => "Thrown once, it's now 30 mm left and 12 mm higher."
  51.0, 50.0, [0, 2] => "Thrown 2 times, it's now 1 mm right."
}

test "the spotlight counts just its own color above the surface" {
  var bed = copy World().tank().bed
  for _ in 0..5 { bed.tip(0, 9) }
  expect for_spotlight(:chalk, bed).story == "4 grains lie above the original surface."
  expect for_spotlight(:coral, bed).story == "1 grain lies above the original surface."
}

fn count_on_show(world: World) -> Int {
  story = for_world(world)?.story else panic("no caption")
  story.replace(",", "").cut(' ').0.to_int() else panic("no count")
}

test "coral is counted in a boulder's curtain, and a second boulder never lowers the count" {
  set_time_limit(120s)
  var world = World()
  for command in [commands.Command.choose_weight(:boulder), :spotlight(:coral)] {
    obey(edit world, command)
  }

  tap(edit world, 320.0, 280.0)
  for _ in 0..72 { world.advance(1.0 / 60.0) }
  expect world.tank().bed.tally().moving == 25_258 and 1100 <= count_on_show(world) <= 1250
  while not world.tank().is_still() { world.advance(0.05) }
  expect count_on_show(world) == 1201

  tap(edit world, 480.0, 280.0)
  while not world.tank().is_still() {
    world.advance(1.0 / 60.0)
    expect count_on_show(world) >= 1201
  }

  expect count_on_show(world) == 1652
}

test "whatever is thrown, each color's count is of the grains that are drawn above the surface" {
  set_time_limit(120s)
  var world = World(), chance = random.new(each(0..3))
  for _ in 0..3 { world.throw(wild_throw(edit chance)) }
  while not world.tank().is_still() {
    for _ in 0..chance.between(1, 6) { world.advance(0.05) }
    raised = world.display.film.after.grains.filter(word => snapshot.place_in(word).y >= 150.0)
    for line in copy world.display.stock {
      obey(edit world, :spotlight(line.pigment))
      expect count_on_show(world)
        == raised.count(word => Pigment.all[snapshot.pigment_in(word)] == line.pigment)
    }
  }
}
