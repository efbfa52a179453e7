// Draws the journey of the grain that's being traced.
import shading { rgba, srgb, white }
import ../places { Point, point }
import ../world { World }
import ./marks { Mark, dot, line, outline, ring }

const seconds_to_draw = 0.6
const seconds_per_lap = 3.0

pub fn marks_for(world: World) -> List<Mark> {
  traced = world.display.traced else return []
  journey = traced.journey
  color = srgb(world.tank().bed.pigments[journey.grain].hex).opaque()
  path = journey.path[..=index_along(journey.path, traced.seconds / seconds_to_draw)]
  var drawn = depth_line(journey.start()) + marks.outlined_path(path)

  // A bead runs along the path again and again, to show which way the grain went.
  laps = traced.seconds / seconds_per_lap
  bead = journey.path[index_along(journey.path, laps - laps.floor())]
  drawn.extend([dot(bead, 10, outline), dot(bead, 7, color)])
  drawn.extend([ring(journey.start(), 6, 5, outline), ring(journey.start(), 6, 2, white.opaque())])
  drawn.extend([
    dot(journey.end(), 17, outline),
    dot(journey.end(), 14, white.opaque()),
    dot(journey.end(), 10, color),
  ])
  drawn
}

fn index_along(path: [Point], fraction: F64) -> Int {
  (F64(path.size) * fraction).to_int_clamped(0, path.size - 1)
}

// Dashes lead from the grain's home to the ruler.
fn depth_line(home: Point) -> List<Mark> {
  List.filled_by(((home.x + 6.0) / 6.0).to_int_clamped(0, 200), dash => {
    from = point(F64(dash) * 6.0 - 9.0, home.y)
    line(from, from + point(3.0, 0.0), 1, rgba(1, 1, 1, 0.6))
  })
}
