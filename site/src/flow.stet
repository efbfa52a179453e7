// The way that sand flows around an impact, after Maxwell's Z-model of cratering. It streams away
// from a buried source, along lines that curve back up to the surface. Lengths here are in crater
// radii, measured from the source, with y up.

// Sand that's farther than this from the source stays still.
pub const reach = 1.22

// How strongly sand is driven down and to the sides. Their ratio shapes the bowl.
const downward = 0.085
const sideways = 0.33

// `streamline` is the same all along one line of the flow. It's 0.0 on the outermost line, and
// grows toward those that surface nearest to the source.
pub data Current { vx: F64, vy: F64, streamline: F64 }

// The velocity is the curl of the stream function `spread * fade`, so the flow doesn't squeeze the
// sand or leave holes in it. `lean` sends more of it to the right, or if negative to the left.
pub inline fn current_at(x: F64, y: F64, lean: F64) -> Current {
  distance = (x * x + y * y).sqrt() + 0.000001
  nearness = max(1.0 - distance * distance / (reach * reach), 0.0)

  // This is the tangent of half the angle from straight down. It's limited over the source, where
  // the sand is simply blown away.
  turn = (x / (distance - y)).clamp(-1.6, 1.6)
  spread = turn * (downward + turn * (lean + turn * sideways))
  spread_slope =
    (downward + turn * (2.0 * lean + 3.0 * turn * sideways)) * (1.0 + turn * turn) / 2.0
  fade = nearness * nearness / distance
  fade_slope = fade / distance + 4.0 * nearness / (reach * reach)

  outward = spread_slope * fade / (distance * distance)
  around = spread * fade_slope / distance
  Current {
    vx: outward * x - around * y,
    vy: outward * y + around * x,
    streamline: (spread * fade).abs(),
  }
}
