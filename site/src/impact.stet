// What one impact does to the sand. A grain's path depends only on the impact, the grain and where
// it starts, so it can be worked out again later.
import shading
import ./flow
import ./grain { Column, tank_width }
import ./motion { Motion, gravity }

// How deep the flow's source is, and how far the ground swells before sand breaks free of it, in
// crater radii.
const source_depth = 0.18
const swelling = 0.11

// The first sand to be thrown lands beyond this many radii. Later sand falls shorter, until the
// last of it drapes over the rim.
const first_hinge = 1.12
const last_hinge = 0.7

// How long the flow runs for, in its own units.
const total_flow = 0.195

// Sand on streamlines outside this one is only heaved up, and never thrown.
const hinge_streamline = 0.02

// (x, y) is the flow's source. It digs for `duration` ticks, and `ground` has the height of each
// column beforehand.
pub type Impact {
  pub readonly x: F64,
  pub readonly y: F64,
  pub readonly radius: F64,
  pub readonly duration: Int,
  lean: F64,
  ground: List<F64>,
}

// `slant` runs from -1.0, for a stone that skims in toward the left, to 1.0 toward the right.
pub fn Impact.new(x: F64, radius: F64, slant: F64, take ground: List<F64>) -> Impact {
  Impact {
    x,
    y: ground[motion.column_at(x)] - source_depth * radius,
    radius,
    duration: (1.4 * (radius / gravity).sqrt()).to_int_clamped(1, 600),
    lean: slant * 0.14,
    ground,
  }
}

// The height above which a column's grains are disturbed, unless it's out of reach.
pub fn Impact.floor_under(self, column: Column) -> F64? {
  (across, reach) = (F64(column) + 0.5 - @x, flow.reach * @radius)
  if across.abs() >= reach { return none }
  max(@y - (reach * reach - across * across).sqrt(), 0.0)
}

// Moves something on from `tick` ticks after the strike. `seed` scatters it a little if it's flung.
pub fn Impact.move(self, edit moving: Motion, tick: Int, seed: u32) {
  if moving.phase == :flying or tick >= @duration { return moving.fall() }

  // The flow eases in and out.
  time = (F64(tick) + 0.5) / F64(@duration)
  share = total_flow * 6.0 * time * (1.0 - time) / F64(@duration)
  progress = time * time * (3.0 - 2.0 * time)
  swell = swelling * @radius * progress
  var left = share
  while left > 0.0 {
    left -= @carry(edit moving, left)
    if moving.phase == :flowing and moving.y > @ground[moving.column()] + swell {
      if @fling(edit moving, seed, progress, left / share) { return }
    }
  }
}

// Follows the flow for up to `time`, and returns how much of that it used. Steps are short near
// the source, where the flow is fast and turns sharply.
fn Impact.carry(self, edit moving: Motion, time: F64) -> F64 {
  (vx, vy) = @velocity_at(moving.x, moving.y)
  longest = 0.3 + 0.08 * ((moving.x - @x).abs() + (moving.y - @y).abs())
  step = min(time, longest / (vx.abs() + vy.abs() + 0.000001))
  (mid_vx, mid_vy) = @velocity_at(moving.x + vx * step / 2.0, moving.y + vy * step / 2.0)
  moving.x = (moving.x + mid_vx * step).clamp(0.0, tank_width)
  moving.y = max(moving.y + mid_vy * step, 0.0)
  step
}

// A mirror image of the source behind the nearer wall cancels any flow through the glass.
inline fn Impact.velocity_at(self, x: F64, y: F64) -> (F64, F64) {
  up = (y - @y) / @radius
  direct = flow.current_at((x - @x) / @radius, up, @lean)
  var vx = direct.vx, vy = direct.vy
  mirrored = ((if @x < tank_width / 2 { -x } else { 2.0 * tank_width - x }) - @x) / @radius
  if mirrored.abs() < flow.reach {
    echo = flow.current_at(mirrored, up, @lean)
    vx -= echo.vx
    vy += echo.vy
  }

  (vx * @radius, vy * @radius)
}

// Launches something that has surfaced, with a fraction of the tick still to go, unless it's
// outside the hinge. All the sand on one streamline is aimed at one spot. The shallowest surfaces
// first and so lands first, which is what reverses the layers.
fn Impact.fling(self, edit moving: Motion, seed: u32, progress: F64, rest_of_tick: F64) -> Bool {
  across = moving.x - @x
  here = flow.current_at(across / @radius, (moving.y - @y) / @radius, @lean)
  if here.streamline <= hinge_streamline { return false }

  beyond = landing_distance(here.streamline, scatter(seed *% 2))
  hinge = first_hinge + (last_hinge - first_hinge) * progress
  range = max((hinge + beyond) * @radius - across.abs(), 0.0)

  // The first sand leaves at a low angle, so the curtain flares ahead of the growing bowl.
  loft = (0.68 + 0.32 * progress.sqrt()) * (1.0 + 0.13 * beyond * scatter(seed *% 2 +% 1))
  moving.vy = (gravity * (range + 0.03 * @radius)).sqrt() * loft
  moving.vx = (if across < 0.0 { -range } else { range }) * gravity / (2.0 * moving.vy)
  moving.x = (moving.x + moving.vx * rest_of_tick).clamp(0.0, tank_width)
  moving.y += moving.vy * rest_of_tick
  moving.phase = :flying
  true
}

// How many radii past the hinge a streamline's sand lands. It holds together as a sheet near
// the rim, and farther out breaks up into spray.
fn landing_distance(streamline: F64, luck: F64) -> F64 {
  inside = streamline - hinge_streamline
  unchecked = inside * (1.05 + 0.4 * inside)
  distance = unchecked / (1.0 + unchecked / 3.2)
  spray = max(distance - 0.6, 0.0)
  distance * (1.0 + 0.08 * luck) - spray * spray * (0.22 - 0.3 * luck)
}

// A number from -0.5 to 0.5.
fn scatter(seed: u32) -> F64 { F64(shading.random(seed)) - 0.5 }
