import ./commands { obey }
import ./helpers { run_for, tap }

fn demonstrating() -> World {
  var world = World()
  obey(edit world, :demonstrate(true))
  world
}

test "the demo throws a stone, and traces a grain that it threw" {
  var world = demonstrating()
  run_for(edit world, 7)
  expect world.display.traced?.journey.thrown_by == [0]
}

test "it goes on to another pattern, unless a person painted the layers" {
  set_time_limit(120s)
  var plain = demonstrating(), painted = demonstrating()
  own = painted.layers().painted(9, 9, :clay)
  painted.pour(own)
  run_for(edit plain, 60)
  run_for(edit painted, 60)
  expect plain.layers() == Layers.of(:canyon) and painted.layers() == own
}

test "a touch stops it" {
  var world = demonstrating()
  tap(edit world, 100.0, 100.0)
  run_for(edit world, 3)
  expect world.tank().stones.is_empty()
}
