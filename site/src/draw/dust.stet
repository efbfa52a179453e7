// The colored haze that flying sand leaves behind it. It's only light, and holds no grains.
import gpu
import graphics as g
import shading { Camera2d, Quad, Rgb, Vec2, black, direction, exp, noise, smoothstep, srgb, vec2 }
import ../grain { tank_width }
import ../pigment { Pigment }
import ../world { World }

// The haze is kept in a small picture of the whole tank, so it stays put when the camera moves.
const covered = Camera2d { top_left: vec2(0, 480), size: vec2(tank_width, -480) }

data Puff { at: Vec2, color: Rgb }

pub fn stir(edit frame: g.Frame, world: World) -> g.Texture {
  ticks = F32(world.display.film.ticks_rolled)
  frame.render_to_persistent_texture(0, 320, 240, (edit pass, before) => {
    pass.camera = covered
    pass.fill(fragment => {
      eddy = direction(noise(fragment.position_2d() / 34) * 11) * 0.22 - vec2(0, 0.08)
      before.sample(fragment.uv - eddy * ticks / covered.size).rgb() * exp(-ticks / 45)
    })

    pass.draw_quads(
      gpu.Buffer.of(puffs(world)),
      :add,
      puff => Quad.square(puff.at, 7),
      (fragment, puff) => puff.color.with_alpha(
        smoothstep(0.5, 0, (fragment.uv - 0.5).length()) * ticks * 0.0055
      ),
    )
  })
}

// Hidden impacts raise no dust, or it would still hang over the youngest crater.
fn puffs(world: World) -> List<Puff> {
  if world.is_hidden() or world.display.film.is_gliding { return [] }
  bed = world.tank().bed
  bed.loose.filter_map(it => {
    if it.motion.phase != :flying or it.grain % 7 != 0 { return none }
    Puff { at: it.motion.place().to_f32(), color: tint_of(bed.pigments[it.grain]) }
  })
}

// Most of the white is taken out, so that mixed dust stays colorful.
fn tint_of(pigment: Pigment) -> Rgb {
  color = srgb(pigment.hex)
  color - min(color.r, min(color.g, color.b)) * 0.75
}

pub fn glow_at(haze: g.Texture, at: Vec2) -> Rgb {
  uv = (at - covered.top_left) / covered.size
  if uv.x < 0 or uv.x > 1 { return black }
  haze.sample(uv).rgb() * smoothstep(0, 0.1, uv.y)
}
