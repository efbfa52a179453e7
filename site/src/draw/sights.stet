// Shows where the brush will paint, where a held stone will go and how wide it will dig, or where
// the rims of a plan's craters will be.
import shading { Rgba, rgba, srgb }
import ../aim
import ../grain { bed_depth, tank_width }
import ../places { Point, point }
import ../plan { Site }
import ../world { World }
import ./marks { Mark, dot, line }

const chalk = rgba(0.9, 0.85, 0.7, 0.85)
const warning = rgba(1, 0.1, 0.05, 1)

pub fn marks_for(world: World) -> List<Mark> {
  if world.mode() == :painting { return brush(world) }
  if world.is_planning() { rims(world) } else { aim_of_stone(world) }
}

fn brush(world: World) -> List<Mark> {
  depth = world.pointer_depth() else return []
  if depth < 0 or depth >= bed_depth { return [] }
  y = F64(bed_depth - depth) - 0.5
  (left, right) = (point(-6.0, y), point(tank_width + 6.0, y))
  paint = srgb(world.settings.paint.hex).opaque()
  [line(left, right, 1, chalk), dot(left, 14, paint), dot(right, 14, paint)]
}

fn aim_of_stone(world: World) -> List<Mark> {
  held = world.held_stone() else return []
  flight = aim.flight_of(held, world.tank().surface)
  var drawn = List<Mark>()
  for tick in 2..flight.size by 2 { drawn.push(dot(flight[tick].motion.place(), 4, chalk)) }

  striking = flight[flight.size - 1]
  radius = striking.impact_on(world.tank().surface).radius
  drawn + bracket(striking.motion.place() + point(0.0, 8.0), radius, chalk)
}

// The crater that's held is shown above the others, and in red where it would be refused.
fn rims(world: World) -> List<Mark> {
  sites = world.draft.plan.sites
  placed = sites.flat_map(site => rims_of(site, 4.0, chalk))
  change = world.held_change() else return placed
  held = match change {
    :place(site) => site
    :move(turn, to) => Site { ..sites[turn], middle: to }
    else => return placed
  }

  _ = world.draft.plan.after(change) catch _ { return placed + rims_of(held, 40.0, warning) }
  placed + rims_of(held, 40.0, chalk)
}

fn rims_of(site: Site, height: F64, color: Rgba) -> List<Mark> {
  bracket(point(F64(site.middle), bed_depth + height), F64(site.span.radius), color)
}

fn bracket(middle: Point, radius: F64, color: Rgba) -> List<Mark> {
  (left, right, notch) = (middle - point(radius, 0.0), middle + point(radius, 0.0), point(0.0, 3.0))
  [
    line(left, right, 1, color),
    line(left - notch, left + notch, 1.5, color),
    line(right - notch, right + notch, 1.5, color),
  ]
}
