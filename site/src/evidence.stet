// Which craters' ages can be read from the sand. In a challenge each crater throws out a color of
// its own, so this goes only by what a pupil can see: the colors in each column.
import ./bed { Bed }
import ./grain { Column, tank_width }
import ./pigment { Pigment }

// An overlap is visible if both blankets are this many grains thick, for this many columns.
const least_thickness = 3
const least_width = 10

// A crater's debris is the sand of its color that lies outside its rim.
pub data Crater { pigment: Pigment, middle: Column, radius: Column }

// Two craters to ask about. The younger's debris lies on the older's in all the columns `from..to`.
pub data Pair { older: Crater, younger: Crater, from: Int, to: Int }

// This column is outside both rims, and has at least three grains of each crater's color, with all
// of `lower`'s beneath all of `upper`'s.
pub spec fn is_stacked(bed: Bed, column: Column, lower: Crater, upper: Crater) -> Bool {
  colors = bed.columns[column].map(it => bed.pigments[it])
  (column - lower.middle).abs() > lower.radius
    and (column - upper.middle).abs() > upper.radius
    and colors.count_of(lower.pigment) >= 3
    and colors.count_of(upper.pigment) >= 3
    and every low in 0..colors.size {
      every high in 0..colors.size {
        if colors[low] == lower.pigment and colors[high] == upper.pigment { low < high }
      }
    }
}

// The deposits overlap for at least ten columns in a row.
pub spec fn Pair.is_visible_in(self, bed: Bed) -> Bool {
  0 <= @from
    and @from + 10 <= @to <= tank_width
    and every column in @from..@to { is_stacked(bed, column, @older, @younger) }
}

// Somewhere the deposits are the other way up, so a pupil could read them well and be marked wrong.
pub spec fn is_misleading(bed: Bed, older: Crater, younger: Crater) -> Bool {
  any column in 0..tank_width { is_stacked(bed, column, younger, older) }
}

// Its older crater comes before its younger one in this list.
pub spec fn Pair.follows(self, craters: [Crater]) -> Bool {
  any later in 0..craters.size { craters[later] == @younger and craters[..later].has(@older) }
}

// Every crater but this one is the younger of some pair.
pub spec fn leave_only(pairs: [Pair], oldest: Crater, craters: [Crater]) -> Bool {
  every crater in craters {
    crater == oldest or pairs.any(asked => asked.younger == crater)
  }
}

// A pupil who has read the pairs never has to guess: any order that fits them has the same oldest.
pub proof fn needs_no_guess(pairs: [Pair], oldest: Crater, order: [Crater]) {
  require leave_only(pairs, oldest, order)
  require order.size > 0 and not order[1..].has(order[0])
  require every asked in pairs { asked.follows(order) }
  claim order[0] == oldest
}

// The pairs that are fair to ask about among these craters, which are listed oldest first.
pub fn fair_pairs(bed: Bed, craters: [Crater]) -> List<Pair> {
  claim every asked in result { asked.is_visible_in(bed) }
  claim every asked in result { not is_misleading(bed, asked.older, asked.younger) }
  claim every asked in result { asked.follows(craters) }

  var found = List<Pair>()
  for later in 0..craters.size {
    for earlier in 0..later {
      if fair_pair(bed, craters[earlier], craters[later]) is some(fair) { found.push(fair) }
    }
  }

  found
}

// The oldest of these craters, which are listed oldest first, if the pairs rule out every other.
// Otherwise it could only be picked by comparing craters whose deposits don't show which is older.
pub fn settled_oldest(pairs: [Pair], craters: [Crater]) -> Crater? {
  claim result
    == if craters.first() is some(it) and leave_only(pairs, it, craters) { it } else { none }

  first = try craters.first()
  is_settled = craters.all(crater => crater == first or pairs.any(asked => asked.younger == crater))
  if is_settled { first } else { none }
}

fn fair_pair(bed: Bed, older: Crater, younger: Crater) -> Pair? {
  claim if result is some(asked) {
    asked.older == older
      and asked.younger == younger
      and asked.is_visible_in(bed)
      and not is_misleading(bed, older, younger)
  }

  // A pair is never left out without a reason.
  claim if result is none and not is_misleading(bed, older, younger) {
    every from in 0..=tank_width - 10 {
      any column in from..from + 10 { not is_stacked(bed, column, older, younger) }
    }
  }

  if lies_wrong_way_up(bed, older, younger) { return none }
  (from, to) = try first_wide_run(stacked_columns(bed, older, younger))
  Pair { older, younger, from, to }
}

pub fn lies_wrong_way_up(bed: Bed, older: Crater, younger: Crater) -> Bool {
  claim result == is_misleading(bed, older, younger)

  stacked_columns(bed, younger, older).has(true)
}

fn stacked_columns(bed: Bed, lower: Crater, upper: Crater) -> List<Bool> {
  claim result.size == tank_width
  claim every column in 0..tank_width { result[column] == is_stacked(bed, column, lower, upper) }

  List.filled_by(tank_width, column => shows_stack(bed, column, lower, upper))
}

fn shows_stack(bed: Bed, column: Column, lower: Crater, upper: Crater) -> Bool {
  claim result == is_stacked(bed, column, lower, upper)

  if lower.holds(column) or upper.holds(column) { return false }
  colors = bed.columns[column].map(it => bed.pigments[it])
  top_of_lower = colors.find_last_where(color => color == lower.pigment) else return false
  base_of_upper = colors.find(upper.pigment) else return false
  top_of_lower < base_of_upper
    and colors.count(color => color == lower.pigment) >= least_thickness
    and colors.count(color => color == upper.pigment) >= least_thickness
}

fn Crater.holds(self, column: Column) -> Bool { @middle - @radius <= column <= @middle + @radius }

// Where the first run of marked columns that's wide enough begins and ends.
fn first_wide_run(marked: [Bool]) -> (Int, Int)? {
  claim if result is some((from, to)) {
    0 <= from and from + least_width <= to <= marked.size and every at in from..to { marked[at] }
  } else {
    every from in 0..=marked.size - least_width {
      any at in from..from + least_width { not marked[at] }
    }
  }

  var start = 0
  for at, is_marked in marked {
    invariant start == 0 or (start <= at and not marked[start - 1])

    if is_marked { continue }
    if at - start >= least_width { return (start, at) }
    start = at + 1
  }

  if marked.size - start >= least_width { (start, marked.size) } else { none }
}
