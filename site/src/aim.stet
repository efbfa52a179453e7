// The stone that's dropped or thrown from a place, and the way that it will fly.
import ./grain { tank_width }
import ./places { Point }
import ./stone { Stone, Weight }

// A drag of more millimeters than this is no stronger.
const longest_drag = 110.0

pub fn dropped(weight: Weight, from: Point) -> Stone {
  Stone(weight, within_walls(weight, from.x), from.y)
}

// A stone is thrown from where the drag began, and the way that it went.
pub fn thrown(weight: Weight, from: Point, drag: Point) -> Stone {
  velocity = drag.normalize_or_zero() * (2.5 + 6.0 * min(drag.length() / longest_drag, 1.0))

  // A hard throw upward would be out of sight for several seconds.
  Stone(weight, within_walls(weight, from.x), from.y, velocity.x, min(velocity.y, 1.5))
}

fn within_walls(weight: Weight, x: F64) -> F64 {
  x.clamp(weight.radius, tank_width - weight.radius)
}

// The stone at each tick, up to the one at which it would strike.
pub fn flight_of(take stone: Stone, ground: [F64]) -> List<Stone> {
  var flight = List<Stone>()
  loop {
    stone.fly()
    flight.push(stone)
    if stone.touches(ground) { return flight }
  }
}
