// What the page keeps about the tank on show, all of which has to follow when another comes on.
import ./bed { Stock }
import ./film { Film, Pace }
import ./grain { Grain }
import ./journey { Journey }
import ./pigment { Pigment }
import ./tank { Tank }

// The picture can glide to another tank, cut straight to it, or be held as it is.
pub type Transition = glide | cut | hold

// The ways that another tank comes on show. Each of them counts the stock again and drops the
// journey, so these are all the differences between them.
pub table Entrance | transition: Transition | keeps_spotlight: Bool {
  // The same grains go back to where they were, as for Smooth, Undo, Edit or the end of a round.
  rewind           | :glide                 | true
  // Another tab opens, or another round.
  visit            | :glide                 | false
  // A pupil comes back to a class challenge, in which no grain may move. Or they leave one behind
  // its curtain, and mustn't glimpse its craters half made.
  class_visit      | :cut                   | false
  // A bed is poured afresh, for other layers or another plan.
  pour             | :cut                   | false
  // So it is behind the curtain, where the picture waits for the unveiling.
  hidden_pour      | :hold                  | false
  // The curtain rises on a round's craters.
  unveiling        | :cut                   | true
}

// The journey of the grain that was last touched, and how long it has been on show.
pub data Trace { journey: Journey, seconds: F64 = 0.0 }

// A color in the `spotlight` is lit, while the others are dimmed.
pub type Display {
  pub readonly film: Film,
  pub readonly stock: List<Stock>,
  pub readonly traced: Trace? = none,
  pub readonly spotlight: Pigment? = none,
}

pub fn Display.new(tank: Tank) -> Display { Display { film: Film(tank), stock: tank.bed.stock() } }

pub fn Display.change_to(edit self, tank: Tank, entrance: Entrance) {
  match entrance.transition {
    :glide => @film.glide_to(tank)
    :cut => @film = Film(tank)
    :hold => {}
  }

  (@stock, @traced) = (tank.bed.stock(), none)
  if not entrance.keeps_spotlight { @spotlight = none }
}

// Runs the tank for a while, and says whether its sand has just stopped.
pub fn Display.roll(edit self, edit tank: Tank, seconds: F64, pace: Pace) -> Bool {
  has_moved = @film.roll(edit tank, seconds, pace)
  if edit @traced is some(traced) {
    traced.seconds += seconds
    if has_moved { traced.journey = Journey.of(traced.journey.grain, tank) }
  }

  has_stopped = has_moved and tank.is_still()
  if has_stopped { @stock = tank.bed.stock() }
  has_stopped
}

pub fn Display.trace(edit self, traveler: Grain, tank: Tank) {
  @traced = Trace { journey: Journey.of(traveler, tank), seconds: @traced?.seconds else 0.0 }
}

pub fn Display.stop_tracing(edit self) { @traced = none }

// The color's caption takes the place of a journey's.
pub fn Display.light(edit self, pigment: Pigment?) { (@spotlight, @traced) = (pigment, none) }
