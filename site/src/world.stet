// Everything that the page shows, and how it changes with time. It's all kept on the CPU, so
// losing the GPU loses nothing.
import ./aim
import ./camera { Camera }
import ./film { Film, Pace }
import ./places { Point }
import ./layers { Layers }
import ./stone { Stone, Weight }
import ./tank { Tank }

// What a press is doing, for as long as it's held.
pub type Grip = open | aiming(from: Point)

// The choices that a person makes with the page's buttons.
pub data Settings { weight: Weight = :cobble, pace: Pace = :normal }

// `pointer` is in the window's pixels.
pub data World {
  tank: Tank,
  film: Film,
  camera: Camera = Camera(),
  settings: Settings = Settings {},
  pointer: Point? = none,
  grip: Grip = :open,
}

pub fn World.new() -> World {
  tank = Tank(Layers.of(:rainbow).pour())
  World { film: Film(tank), tank }
}

pub fn World.advance(edit self, seconds: F64) {
  _ = @film.roll(edit @tank, seconds, @settings.pace)
}

// The stone that letting go would throw.
pub fn World.held_stone(self) -> Stone? {
  :aiming(from) = @grip else return none
  aim.stone_for(@settings.weight, from, @camera.to_tank(try @pointer))
}

pub fn World.throw(edit self, stone: Stone) {
  @tank.throw(stone)
  if @settings.pace == :paused { @settings.pace = :normal }
}
