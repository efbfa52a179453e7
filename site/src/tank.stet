// The tank of sand, and all that happens in it from one tick to the next. It uses no chance, so
// the same throws always give the same craters.
import ./bed { Bed }
import ./grain { Column, tank_width }
import ./impact { Impact }
import ./journal { Journal }
import ./motion { Motion, Trip }
import ./places { Point }
import ./settling
import ./stone { Stone }

// Each stone adds to the journal, so this bounds the memory that a tank uses.
const most_stones = 100

// One impact digs at a time, so thrown stones wait their turn in `incoming`. `stones` has those
// that have struck, and `impacts` what each of them did. `surface` is the height of the sand in
// each column, including any that's flowing.
pub type Tank {
  pub readonly bed: Bed,
  pub readonly incoming: List<Stone> = [],
  pub readonly stones: List<Stone> = [],
  pub readonly impacts: List<Impact> = [],
  pub readonly journal: Journal = Journal(),
  pub readonly surface: List<F64>,
  pub readonly ticks_since_strike: Int = 0,
  is_sliding: Bool = false,
}
  claim @stones.size == @impacts.size
  claim every method { @bed.pigments == old @bed.pigments }

pub spec fn Tank.throws(self) -> Int { @impacts.size + @incoming.size }

// How far along the tank a stone struck, or else is now. Turns count the stones as they're thrown.
pub spec fn Tank.x_of(self, turn: Int) -> F64 {
  require 0 <= turn < @throws()

  if turn < @impacts.size { @impacts[turn].x } else { @incoming[turn - @impacts.size].motion.x }
}

pub spec fn Tank.has_only_drops(self) -> Bool {
  every stone in @incoming { stone.is_dropping() }
}

pub fn Tank.new(take bed: Bed) -> Tank {
  claim identical(result.bed, bed) and result.throws() == 0

  surface = heights(bed)
  Tank { bed, surface }
}

fn heights(bed: Bed) -> List<F64> { bed.columns.map(stack => F64(stack.size)) }

// Flowing grains don't line up in columns, so each counts toward its neighbors too.
fn flowing_heights(bed: Bed) -> List<F64> {
  var counts = heights(bed)
  for it in bed.loose {
    if it.motion.phase != :flying { counts[it.motion.column()] += 1.0 }
  }

  List.filled_by(tank_width, column => {
    nearby = counts[max(column - 2, 0)..min(column + 3, tank_width)]
    nearby.sum() / F64(nearby.size)
  })
}

pub fn Tank.is_full(self) -> Bool { @stones.size + @incoming.size >= most_stones }

pub fn Tank.throw(edit self, stone: Stone) {
  if not @is_full() { @incoming.push(stone) }
}

pub fn Tank.is_still(self) -> Bool {
  @incoming.is_empty() and @bed.loose.is_empty() and not @is_sliding
}

pub fn Tank.is_air_at(self, place: Point) -> Bool {
  place.y > @surface[motion.column_at(place.x)] + 3.0
}

fn Tank.is_digging(self) -> Bool {
  @impacts.last() is some(impact) and @ticks_since_strike < impact.duration
}

// If the sand had stopped, it's just as it was.
pub spec fn Tank.stays_still_from(self, was: Tank) -> Bool {
  if was.is_still() {
    @is_still() and identical(@bed, was.bed) and identical(@impacts, was.impacts)
  }
}

// It has the same stones. Those that were dropped strike in turn, just below where they were let
// go.
pub spec fn Tank.keeps_aim_of(self, was: Tank) -> Bool {
  @throws() == was.throws()
    and if was.has_only_drops() {
      @has_only_drops() and every turn in 0..@throws() {
        every column: Column {
          if was.x_of(turn) == F64(column) { @x_of(turn) == F64(column) }
        }
      }
    }
}

pub fn Tank.step(edit self) {
  claim @stays_still_from(old self)
  claim @keeps_aim_of(old self)

  was_digging = @is_digging()
  if was_digging { @dig() } else if not @is_still() { @settle() }
  for edit stone in @stones { stone.sink(@surface) }
  @ticks_since_strike += 1

  // The last crater's sand has to be laid down before the next stone can strike it.
  if not was_digging { @fly_next_stone() }
}

fn Tank.fly_next_stone(edit self) {
  claim @keeps_aim_of(old self)

  if @incoming.is_empty() { return }
  @incoming[0].fly()
  if @incoming[0].touches(@surface) { @strike(@incoming.remove(0)) }
}

// Sets loose every grain that the impact can reach.
fn Tank.strike(edit self, stone: Stone) {
  impact = stone.impact_on(@surface)
  @bed.steer((_, edit moving) => moving.phase = :flying)
  for column in 0..tank_width {
    floor = impact.floor_under(column) else continue
    while F64(@bed.height(column)) > floor {
      trip = Trip { impact: @impacts.size, column, row: @bed.height(column) - 1 }
      @bed.lift(column, Motion.setting_out(trip))
    }
  }

  @impacts.push(impact)
  @stones.push(stone)
  @ticks_since_strike = 0
}

fn Tank.dig(edit self) {
  (latest, tick) = (@impacts.size - 1, @ticks_since_strike)
  impact = @impacts[latest]
  @bed.steer((grain, edit moving) => {
    impact.move(edit moving, tick, u32(grain))
    moving.trip.ticks += 1
    column = moving.column()
    if not moving.has_fallen_to(@surface[column]) { return }

    // Nothing can rest while the ground flows, so it rides along on a new trip.
    @journal.add(grain, moving.trip)
    row = @surface[column].round().to_int_clamped()
    moving = Motion.setting_out(Trip { impact: latest, column, row, first_tick: tick + 1 })
  })

  @surface = flowing_heights(@bed)
  if tick + 1 == impact.duration { @bed.sort_loose() }
}

fn Tank.settle(edit self) {
  @bed.steer((_, edit moving) => {
    moving.fall()
    moving.trip.ticks += 1
  })

  // The lowest grains are last in the list, and have to land first.
  for index in reverse 0..@bed.loose.size {
    if settling.has_landed(@bed, @bed.loose[index].motion) { @land(index) }
  }

  for _ in 0..3 { @is_sliding = settling.slide(edit @bed) }
  @surface = heights(@bed)
}

fn Tank.land(edit self, index: Size) {
  landing = @bed.loose[index]
  (trip, column) = (landing.motion.trip, settling.resting_column(@bed, landing.motion))

  // Deep sand is only jostled, and drops back into its cell, which isn't worth a record.
  is_back = column == trip.column and @bed.height(column) == trip.row
  if not is_back or landing.motion.has_strayed() { @journal.add(landing.grain, trip) }
  @bed.land(index, column)
}
