// Draws the stones, as lumpy balls of granite.
import gpu
import graphics as g
import shading { Quad, Rgba, Vec2, direction, noise, rgb, saturate, smoothstep, sqrt, vec2 }
import ../stone { Stone }
import ../world { World }
import ./room

data Rock { center: Vec2, radius: F32, turn: F32, seed: F32 }

pub fn draw(edit pass: g.RenderPass, world: World, pixel: F32) {
  var rocks = List<Rock>()
  for index, now in world.display.film.after.stones {
    rocks.push(
      between(
        world.display.film.before.stones.get(index) else now,
        now,
        world.display.film.blend,
        index,
      )
    )
  }

  if world.held_stone() is some(held) { rocks.push(between(held, held, 0.0, rocks.size)) }
  pass.draw_quads(
    gpu.Buffer.of(rocks),
    :alpha,
    rock => Quad.square(rock.center, rock.radius * 1.2),
    (fragment, rock) => rock.color_at(fragment.position_2d(), pixel),
  )
}

fn between(was: Stone, now: Stone, blend: F64, index: Int) -> Rock {
  Rock {
    center: center_of(was).mix(center_of(now), F32(blend)),
    radius: F32(now.weight.radius),
    turn: F32(was.turn + (now.turn - was.turn) * blend),
    seed: F32(index) * 7.3,
  }
}

fn center_of(stone: Stone) -> Vec2 { vec2(F32(stone.motion.x), F32(stone.motion.y)) }

fn Rock.color_at(self, at: Vec2, pixel: F32) -> Rgba {
  spot = (at - @center) / @radius
  on_rock = spot.rotate(direction(@turn)) + @seed
  distance = spot.length() + (noise(on_rock * 1.4) - 0.5) * 0.16
  bulge = sqrt(saturate(1 - distance * distance))
  lit = saturate(bulge * 0.6 + spot.dot(vec2(-0.4, 0.6)))
  flecks = noise(on_rock * 4) * 0.5 + noise(on_rock.rotate(vec2(11, 8))) * 0.5
  granite = rgb(0.2, 0.2, 0.23).mix(rgb(0.62, 0.58, 0.55), smoothstep(0.1, 0.7, flecks))
  color = granite * (0.1 + lit * lit * 1.3) * room.light_at(at)
  color.with_alpha(saturate((1 - distance) * @radius / pixel))
}
