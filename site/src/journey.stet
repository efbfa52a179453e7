// Finds the grain under a finger, and the way that it came there.
import ./bed { Bed }
import ./grain { Grain, tank_width }
import ./motion { Motion, Trip }
import ./places { Point, point }
import ./tank { Tank }

// `path` runs from where the grain was poured to where it is now. `thrown_by` lists the impacts
// that sent it through the air.
pub data Journey { grain: Grain, path: List<Point>, thrown_by: List<Int> = [] }

// It begins in the middle of the cell where its grain was poured, and ends where this bed has it.
pub spec fn Journey.runs_from_home_to(self, bed: Bed) -> Bool {
  opaque
  @path.first() is some(first)
    and is_middle_of(first, grain.home_column(@grain), grain.home_row(@grain))
    and @path.last() is some(last)
    and (rests_at(bed, @grain, last) or is_loose_at(bed, @grain, last))
}

spec fn is_middle_of(place: Point, column: Int, row: Int) -> Bool {
  identical(place.x, F64(column) + 0.5) and identical(place.y, F64(row) + 0.5)
}

spec fn rests_at(bed: Bed, traveler: Grain, place: Point) -> Bool {
  any column, stack in bed.columns {
    any row, it in stack { it == traveler and is_middle_of(place, column, row) }
  }
}

spec fn is_loose_at(bed: Bed, traveler: Grain, place: Point) -> Bool {
  any it in bed.loose {
    it.grain == traveler and identical(place.x, it.motion.x) and identical(place.y, it.motion.y)
  }
}

pub fn Journey.of(traveler: Grain, tank: Tank) -> Journey {
  claim result.grain == traveler and result.runs_from_home_to(tank.bed)

  home = middle_of(grain.home_column(traveler), grain.home_row(traveler))
  var journey = Journey { grain: traveler, path: [home] }
  for trip in tank.journal.trips_of(traveler) { journey.retrace(trip, tank) }
  if tank.bed.loose.first_where(it => it.grain == traveler) is some(loose) {
    journey.retrace(loose.motion.trip, tank)
    journey.path.push(loose.motion.place())
  } else {
    journey.path.push(resting_place(traveler, tank))
  }

  journey
}

pub fn Journey.start(self) -> Point { @path[0] }

pub fn Journey.end(self) -> Point { @path[@path.size - 1] }

fn Journey.retrace(edit self, trip: Trip, tank: Tank) {
  claim @grain == old @grain and @path.size > old @path.size
  claim every at, place in old @path { identical(@path[at], place) }

  var moving = Motion.setting_out(trip)
  @path.push(moving.place())
  for tick in trip.first_tick..trip.first_tick + trip.ticks {
    tank.impacts[trip.impact].move(edit moving, tick, u32(@grain))
    @path.push(moving.place())
  }

  if moving.phase == :flying { @thrown_by.push(trip.impact) }
}

fn resting_place(traveler: Grain, tank: Tank) -> Point {
  proved require every it in tank.bed.loose { it.grain != traveler }
  claim rests_at(tank.bed, traveler, result)
  claim never panics

  for column, stack in tank.bed.columns {
    if stack.find(traveler) is some(row) { return middle_of(column, row) }
  }

  prove tank.bed.columns.sum(stack => stack.count_of(traveler)) == 0
  panic("a grain that isn't loose is in a column")
}

fn middle_of(column: Int, row: Int) -> Point { point(F64(column) + 0.5, F64(row) + 0.5) }

// A touch that misses by up to this many millimeters still finds a grain.
const reach = 3.0

spec fn is_within(length: F64, cell: Int) -> Bool { length >= 0.0 and length.to_int() == cell }

// The grain at a place, or else one that's close to it, whether it's resting or moving.
pub fn grain_near(place: Point, tank: Tank) -> Grain? {
  claim every column, stack in tank.bed.columns {
    every row, it in stack {
      if is_within(place.x, column) and is_within(place.y, row) { result == it }
    }
  }

  if place.x < -reach or place.x > tank_width + reach or place.y < -reach { return none }
  stack = tank.bed.columns[motion.column_at(place.x)]
  if stack.get(max(place.y, 0.0).to_int_clamped()) is some(found) { return found }

  nearest = tank.bed.loose.min_by(it => (it.motion.place() - place).length())
  if nearest is some(it) and (it.motion.place() - place).length() <= reach { return it.grain }
  if place.y <= F64(stack.size) + reach { stack.last() } else { none }
}
