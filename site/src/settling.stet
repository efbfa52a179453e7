// How loose sand comes to rest.
import ./bed { Bed }
import ./grain { Column, tank_width }
import ./motion { Motion }

// Sand that was flowing is still packed together, so it rests across a gap this wide.
const packing_gap = 4.0

// A slope slides if it drops by more than this in as many columns, which is 45 degrees.
const steepest_drop = 4

pub fn has_landed(bed: Bed, moving: Motion) -> Bool {
  height = F64(bed.height(moving.column()))
  moving.has_fallen_to(height + 0.5)
    or (moving.phase != :flying and moving.y < height + packing_gap)
}

// A grain that lands rolls into a nearby hollow, which keeps the layers smooth.
pub fn resting_column(bed: Bed, moving: Motion) -> Column {
  var best = moving.column(), least_effort = F64.infinity()
  for column in max(moving.column() - 2, 0)..min(moving.column() + 3, tank_width) {
    effort = F64(bed.height(column)) + 0.7 * (F64(column) + 0.5 - moving.x).abs()
    if effort < least_effort { (best, least_effort) = (column, effort) }
  }

  best
}

// Lets the top grains slide a column down any slope that's too steep, and says whether any did.
// Each sweep runs uphill, so that it doesn't carry one grain all the way down at once.
pub fn slide(edit bed: Bed) -> Bool {
  var has_slid = false
  for step in 1..tank_width {
    if tip_if_steep(edit bed, step, -1) { has_slid = true }
    if tip_if_steep(edit bed, tank_width - 1 - step, 1) { has_slid = true }
  }

  has_slid
}

fn tip_if_steep(edit bed: Bed, from: Column, direction: Int) -> Bool {
  next = from + direction
  farther = (from + direction * steepest_drop).clamp(0, tank_width - 1)
  (step, drop) = (bed.height(from) - bed.height(next), bed.height(from) - bed.height(farther))
  is_steep = step > 2 or (step > 1 and drop > steepest_drop)
  if is_steep { bed.tip(from, next) }
  is_steep
}
