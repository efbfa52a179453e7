import ./places { point }

fn story(x: F64, y: F64, thrown_by: List<Int>) -> Text {
  story_of(Journey { grain: 0, path: [point(50.0, 50.0), point(x, y)], thrown_by })
}

test story {
  50.0, 50.0, []     => "It lies where it was poured."
  50.0, 47.0, []     => "Pushed but never thrown, it's now 3 mm lower."
  20.0, 62.0, [0]    => "Thrown once, it's now 30 mm left and 12 mm higher."
  51.0, 50.0, [0, 2] => "Thrown 2 times, it's now 1 mm right."
}

test "the spotlight counts just its own color above the surface" {
  var bed = World().tank.bed
  for _ in 0..5 { bed.tip(0, 9) }
  expect for_spotlight(:chalk, bed).story == "4 grains lie above the original surface."
  expect for_spotlight(:coral, bed).story == "1 grain lies above the original surface."
}
