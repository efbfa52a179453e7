const red = Crater { pigment: :coral, middle: 100, radius: 50 }
const blue = Crater { pigment: :cobalt, middle: 500, radius: 50 }

// The bed is coral inside the red crater and cobalt inside the blue. Each of `blankets`
// is carried in turn to `width` columns from the 300th on.
fn bed_with(blankets: [(Crater, Int)], width: Int) -> Bed {
  var bed = Bed.pour(List.filled_by(grain.grain_count, it => {
    [red, blue].first_where(crater => crater.holds(grain.home_column(it)))?.pigment else :slate
  }))

  for (crater, thickness) in blankets {
    for step in 0..width { carry(edit bed, crater.middle + step, 300 + step, thickness) }
  }

  bed
}

fn carry(edit bed: Bed, from: Column, to: Column, grains: Int) {
  for _ in 0..grains { bed.tip(from, to) }
}

test "an overlap that's just thick and wide enough is asked about" {
  expect fair_pairs(bed_with([(red, 3), (blue, 3)], 10), [red, blue])
    == [Pair { older: red, younger: blue, from: 300, to: 310 }]
}

test "an overlap that's too narrow, too thin or jumbled isn't" {
  expect fair_pairs(bed_with([(red, 3), (blue, 3)], 9), [red, blue]).is_empty()
  expect fair_pairs(bed_with([(red, 2), (blue, 9)], 30), [red, blue]).is_empty()
  expect fair_pairs(bed_with([(red, 9), (blue, 2)], 30), [red, blue]).is_empty()
  expect fair_pairs(bed_with([(red, 3), (blue, 3), (red, 1)], 30), [red, blue]).is_empty()
  expect fair_pairs(bed_with([], 0), [red, blue]).is_empty()
}

test "nor is a pair whose debris lies the wrong way up anywhere" {
  var bed = bed_with([(red, 5), (blue, 5)], 30)
  expect fair_pairs(bed, [blue, red]).is_empty()

  carry(edit bed, blue.middle, 400, 3)
  carry(edit bed, red.middle, 400, 3)
  expect fair_pairs(bed, [red, blue]).is_empty()
}

test "one crater, no craters, or two of the same color give no question" {
  bed = bed_with([(red, 5), (blue, 5)], 30)
  expect fair_pairs(bed, []).is_empty() and fair_pairs(bed, [red]).is_empty()
  expect fair_pairs(bed, [red, red]).is_empty()
}
