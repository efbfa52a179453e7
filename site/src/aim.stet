// Turns a tap or a drag into a throw.
import ./grain { tank_width }
import ./places { Point }
import ./stone { Stone, Weight }

// A drag that's shorter than this many millimeters only drops its stone, and a longer one than this
// is no stronger.
const shortest_drag = 6.0
const longest_drag = 110.0

// A stone is thrown from where the drag began, toward where it has got to.
pub fn stone_for(weight: Weight, from: Point, toward: Point) -> Stone {
  x = from.x.clamp(weight.radius, tank_width - weight.radius)
  drag = toward - from
  if drag.length() < shortest_drag { return Stone(weight, x, from.y) }

  velocity = drag.normalize_or_zero() * (2.5 + 6.0 * min(drag.length() / longest_drag, 1.0))

  // A hard throw upward would be out of sight for several seconds.
  Stone(weight, x, from.y, velocity.x, min(velocity.y, 1.5))
}

// The stone at each tick, up to the one at which it would strike.
pub fn flight_of(take stone: Stone, ground: [F64]) -> List<Stone> {
  var flight = List<Stone>()
  loop {
    stone.fly()
    flight.push(stone)
    if stone.touches(ground) { return flight }
  }
}
