// The velvet curtain that hides a challenge's impacts.
import graphics as g
import shading { Rgba, Vec2, black, exp, mix, noise, rgb, sin, smoothstep, vec2 }
import ../world { World }

pub fn draw(edit pass: g.RenderPass, world: World) {
  lowered = F32(world.challenge()?.curtain else 0.0)
  if lowered == 0 { return }

  // It shudders at each strike.
  since_strike = F32(world.tank().ticks_since_strike)
  shudder = if world.tank().stones.is_empty() {
    0
  } else {
    sin(since_strike / 9) * exp(-since_strike / 60)
  }

  folds = F32(world.camera.width) / 13
  pass.fill_with_alpha(
    :alpha,
    fragment => color_at(fragment.uv, smoothstep(0, 1, lowered), shudder, folds),
  )
}

fn color_at(uv: Vec2, lowered: F32, shudder: F32, folds: F32) -> Rgba {
  sway = shudder * uv.y * sin(uv.x * 9 + uv.y * 5) * 1.6
  phase = uv.x * folds + noise(vec2(uv.x * folds / 7, uv.y * 0.7)) * 5 + sway
  above_hem = mix(-0.12, 0.985, lowered) + sin(phase) * 0.006 - uv.y
  if above_hem < 0 { return black.with_alpha(smoothstep(-0.1, -0.02, above_hem)) }

  ridge = 0.5 + 0.5 * sin(phase)
  lamp = 0.25 + exp(-(uv - vec2(0.5, 0.65)).length_squared() * 6)
  braid = smoothstep(0.03, 0.027, above_hem) * (0.8 + 0.2 * sin(uv.x * folds * 14))
  cloth = rgb(0.15, 0.008, 0.022).mix(rgb(0.7, 0.4, 0.06), braid)
  (cloth * lamp * (0.18 + 0.6 * ridge + 0.3 * ridge.powi(6))).opaque()
}
