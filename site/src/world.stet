// Everything that the page shows, and how it changes with time. It's all kept on the CPU, so
// losing the GPU loses nothing.
import ./aim
import ./bed { Stock }
import ./camera { Camera }
import ./film { Film, Pace }
import ./journey { Journey }
import ./layers { Layers }
import ./pigment { Pigment }
import ./places { Point }
import ./stone { Stone, Weight }
import ./tank { Tank }

// What a press is doing, for as long as it's held.
pub type Grip = open | aiming(from: Point) | tracing

// The journey of the grain that was last touched, and how long it has been on show.
pub data Trace { journey: Journey, seconds: F64 = 0.0 }

// The choices that a person makes with the page's buttons. A color in the `spotlight` is lit, while
// the others are dimmed.
pub data Settings { weight: Weight = :cobble, pace: Pace = :normal, spotlight: Pigment? = none }

// `stock` is counted again whenever the sand stops. `pointer` is in the window's pixels.
pub data World {
  tank: Tank,
  film: Film,
  stock: List<Stock>,
  camera: Camera = Camera(),
  settings: Settings = Settings {},
  pointer: Point? = none,
  grip: Grip = :open,
  traced: Trace? = none,
}

pub fn World.new() -> World {
  tank = Tank(Layers.of(:rainbow).pour())
  World { film: Film(tank), stock: tank.bed.stock(), tank }
}

pub fn World.advance(edit self, seconds: F64) {
  has_moved = @film.roll(edit @tank, seconds, @settings.pace)
  if has_moved and @tank.is_still() { @stock = @tank.bed.stock() }
  if edit @traced is some(traced) {
    traced.seconds += seconds
    if has_moved { traced.journey = Journey.of(traced.journey.grain, @tank) }
  }
}

// The stone that letting go would throw.
pub fn World.held_stone(self) -> Stone? {
  :aiming(from) = @grip else return none
  aim.stone_for(@settings.weight, from, @camera.to_tank(try @pointer))
}

pub fn World.throw(edit self, stone: Stone) {
  @tank.throw(stone)
  if @settings.pace == :paused { @settings.pace = :normal }
}

// Traces the grain at a place, and says whether there was one.
pub fn World.trace_at(edit self, place: Point) -> ignorable Bool {
  touched = journey.grain_near(place, @tank) else return false
  @traced = Trace { journey: Journey.of(touched, @tank), seconds: @traced?.seconds else 0.0 }
  true
}
