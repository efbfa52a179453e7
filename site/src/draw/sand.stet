// Draws every grain, each as a tiny lit ball.
import gpu
import graphics as g
import math { pi, tau }
import shading {
  Rgb, Rgba, Vec2, direction, mix, random, saturate, sin, smoothstep, sqrt, srgb, vec2,
}
import ../grain { grain_count }
import ../pigment { Pigment }
import ../snapshot
import ../world { World }
import ./room
import ./shock { Shock }

// What all the grains of a frame share. `pixel` is the width of a pixel, in millimeters.
data Exposure { blend: F32, is_gliding: Bool, pixel: F32, wave: Shock }

// A corner of a grain's triangle. `spot` runs to a length of 1.0 at the grain's edge.
data Corner { at: Vec2, spot: Vec2, color: Rgb }

pub fn draw(edit pass: g.RenderPass, world: World, pixel: F32) {
  film = world.display.film
  camera = pass.camera
  (before, after) = (gpu.Buffer.of(film.before.grains), gpu.Buffer.of(film.after.grains))
  palette = gpu.Buffer.of(Pigment.all.map(pigment => color_of(pigment, world.display.spotlight)))
  exposure = Exposure {
    blend: F32(film.blend),
    is_gliding: film.is_gliding,
    pixel,
    wave: Shock.of(world),
  }

  pass.draw(
    :triangles,
    grain_count * 3,
    1,
    :alpha,
    (vertex, _) => {
      grain = u32.wrap(vertex) / 3
      (was, now) = (try before.items().get(grain), try after.items().get(grain))
      color = try palette.items().get(snapshot.pigment_in(now))
      corner =
        exposure.corner(u32.wrap(vertex), snapshot.place_in(was), snapshot.place_in(now), color)
      (camera.project(corner.at), corner)
    },
    (_, corner, _) => ball(corner, pixel),
  )
}

fn color_of(pigment: Pigment, spotlight: Pigment?) -> Rgb {
  color = srgb(pigment.hex)
  lit = spotlight else return color
  if lit == pigment {
    color / sqrt(max(color.r, max(color.g, color.b)))
  } else {
    color * 0.035 + 0.006
  }
}

fn Exposure.corner(self, vertex: u32, from: Vec2, to: Vec2, color: Rgb) -> Corner {
  grain = vertex / 3
  place = if @is_gliding { glide(from, to, @blend, grain) } else { from.mix(to, @blend) }
  velocity = if @is_gliding { Vec2.zero() } else { to - from }

  // From afar, grains overlap into a solid color. Close up, there are gaps between them.
  radius = 0.62 + min(@pixel, 1.2) * 0.5

  // This triangle just holds a circle.
  spot = direction(F32(vertex % 3) * tau / 3) * 2
  Corner {
    at: place + nudge(grain, place) + streak(spot, velocity) * radius,
    spot,
    color: color * room.light_at(place) * (shade(grain) * @wave.brightness_at(place)),
  }
}

// Grains set off at slightly different times, and those with far to go take a high arc.
fn glide(from: Vec2, to: Vec2, blend: F32, grain: u32) -> Vec2 {
  progress = smoothstep(0, 0.88, blend - 0.12 * random(grain))
  from.mix(to, progress) + vec2(0, (to.x - from.x).abs() * progress * (1 - progress) * 1.4)
}

// Rows are staggered like bricks, and each grain sits a little off its place, which hides the grid.
fn nudge(grain: u32, place: Vec2) -> Vec2 {
  jitter = vec2(random(grain *% 3), random(grain *% 3 +% 1)) - 0.5
  vec2(sin(place.y * pi) * 0.25, 0) + jitter * 0.4
}

fn shade(grain: u32) -> F32 {
  luck = random(grain *% 3 +% 2)
  0.68 + 0.5 * luck + 0.6 * smoothstep(0.985, 1, luck)
}

// Stretches a grain along the way that it's going, as a camera would blur it.
fn streak(spot: Vec2, velocity: Vec2) -> Vec2 {
  heading = velocity.normalize_or_zero()
  blur = min(velocity.length(), 2)
  (spot + heading * (spot.dot(heading) * blur)) / (1 + blur * 0.3)
}

fn ball(corner: Corner, pixel: F32) -> Rgba {
  distance = corner.spot.length()
  facing = sqrt(saturate(1 - distance * distance)) * 0.55 + corner.spot.dot(vec2(-0.2, 0.3))
  relief = mix(1, 0.55 + facing, smoothstep(0.6, 0.15, pixel))
  (corner.color * relief).with_alpha(saturate((1 - distance) / min(pixel * 1.4, 0.9) + 0.3))
}
