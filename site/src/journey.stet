// Finds the grain under a finger, and the way that it came there.
import ./grain { Grain, tank_width }
import ./motion { Motion, Trip }
import ./places { Point, point }
import ./tank { Tank }

// `path` runs from where the grain was poured to where it is now. `thrown_by` lists the impacts
// that sent it through the air.
pub data Journey { grain: Grain, path: List<Point>, thrown_by: List<Int> = [] }

pub fn Journey.of(traveler: Grain, tank: Tank) -> Journey {
  home = middle_of(grain.home_column(traveler), grain.home_row(traveler))
  var journey = Journey { grain: traveler, path: [home] }
  for trip in tank.journal.trips_of(traveler) { journey.retrace(trip, tank) }
  if tank.bed.loose.first_where(it => it.grain == traveler) is some(loose) {
    journey.retrace(loose.motion.trip, tank)
    journey.path.push(loose.motion.place())
  } else {
    journey.path.push(resting_place(traveler, tank))
  }

  journey
}

pub fn Journey.start(self) -> Point { @path[0] }

pub fn Journey.end(self) -> Point { @path[@path.size - 1] }

fn Journey.retrace(edit self, trip: Trip, tank: Tank) {
  var moving = Motion.setting_out(trip)
  @path.push(moving.place())
  for tick in trip.first_tick..trip.first_tick + trip.ticks {
    tank.impacts[trip.impact].move(edit moving, tick, u32(@grain))
    @path.push(moving.place())
  }

  if moving.phase == :flying { @thrown_by.push(trip.impact) }
}

fn resting_place(traveler: Grain, tank: Tank) -> Point {
  for column, stack in tank.bed.columns {
    if stack.find(traveler) is some(row) { return middle_of(column, row) }
  }

  panic("a grain that isn't loose is in a column")
}

fn middle_of(column: Int, row: Int) -> Point { point(F64(column) + 0.5, F64(row) + 0.5) }

// A touch that misses by up to this many millimeters still finds a grain.
const reach = 3.0

// The grain at a place, or else one that's close to it, whether it's resting or moving.
pub fn grain_near(place: Point, tank: Tank) -> Grain? {
  if place.x < -reach or place.x > tank_width + reach or place.y < -reach { return none }
  stack = tank.bed.columns[motion.column_at(place.x)]
  if stack.get(max(place.y, 0.0).to_int_clamped()) is some(found) { return found }

  nearest = tank.bed.loose.min_by(it => (it.motion.place() - place).length())
  if nearest is some(it) and (it.motion.place() - place).length() <= reach { return it.grain }
  if place.y <= F64(stack.size) + reach { stack.last() } else { none }
}
