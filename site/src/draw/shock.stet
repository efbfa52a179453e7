// The shock wave of a strike, which shows as a ring of light that runs through the sand.
import shading { Vec2, exp }
import ../places { point }
import ../world { World }

pub type Shock { center: Vec2 = Vec2.zero(), radius: F32 = 0, strength: F32 = 0 }

const millimeters_per_tick = 9.0

pub fn Shock.of(world: World) -> Shock {
  latest = world.tank().impacts.last() else return Shock {}
  ticks = F64(world.tank().ticks_since_strike) + world.display.film.blend
  Shock {
    center: point(latest.x, latest.y).to_f32(),
    radius: F32(ticks * millimeters_per_tick),
    strength: F32(latest.radius / 25.0 * (-ticks / 10.0).exp()),
  }
}

// How many times brighter than usual the sand is at a place.
pub fn Shock.brightness_at(self, at: Vec2) -> F32 {
  off_ring = ((at - @center).length() - @radius) / (8 + @radius * 0.08)
  1 + @strength * exp(-off_ring * off_ring)
}
