// Shows where the brush will paint, or where a held stone will go and how wide it will dig.
import shading { rgba, srgb }
import ../aim
import ../grain { bed_depth, tank_width }
import ../places { point }
import ../world { World }
import ./marks { Mark, dot, line }

const chalk = rgba(0.9, 0.85, 0.7, 0.85)

pub fn marks_for(world: World) -> List<Mark> {
  if world.mode() == :painting { brush(world) } else { aim_of_stone(world) }
}

fn brush(world: World) -> List<Mark> {
  depth = world.pointer_depth() else return []
  if depth < 0 or depth >= bed_depth { return [] }
  y = F64(bed_depth - depth) - 0.5
  (left, right) = (point(-6.0, y), point(tank_width + 6.0, y))
  paint = srgb(world.settings.paint.hex).opaque()
  [line(left, right, 1, chalk), dot(left, 14, paint), dot(right, 14, paint)]
}

fn aim_of_stone(world: World) -> List<Mark> {
  held = world.held_stone() else return []
  flight = aim.flight_of(held, world.tank.surface)
  var drawn = List<Mark>()
  for tick in 2..flight.size by 2 { drawn.push(dot(flight[tick].motion.place(), 4, chalk)) }

  striking = flight[flight.size - 1]
  half = point(striking.impact_on(world.tank.surface).radius, 0.0)
  (middle, notch) = (striking.motion.place() + point(0.0, 8.0), point(0.0, 3.0))
  drawn.push(line(middle - half, middle + half, 1, chalk))
  for end in [middle - half, middle + half] {
    drawn.push(line(end - notch, end + notch, 1.5, chalk))
  }

  drawn
}
