// The top row is coral, and the rest is slate.
fn dusted_bed() -> Bed {
  Bed.pour(List.filled_by(grain_count, it => if grain.home_depth(it) == 0 {
    Pigment.coral
  } else {
    :slate
  }))
}

test "a grain that's carried to another column keeps its color and its home" {
  var bed = dusted_bed()
  bed.lift(7, Motion { x: 7.5, y: 149.5 })
  expect bed.tally() == Tally { resting: 95_999, moving: 1 }
  expect bed.count(:coral) == 640

  bed.land(0, 300)
  bed.tip(300, 301)
  moved = bed.columns[301][150]
  expect (grain.home_column(moved), grain.home_depth(moved)) == (7, 0)
  expect bed.pigments[moved] == :coral
  expect [bed.height(7), bed.height(300), bed.height(301)] == [149, 150, 151]
}

test "an empty column has nothing to give" {
  var bed = dusted_bed()
  for _ in 0..200 { bed.lift(0, Motion { x: 0.5, y: 0.0 }) }
  bed.tip(0, 1)
  expect bed.tally() == Tally { resting: 95_850, moving: 150 }
  expect bed.height(1) == 150
}
