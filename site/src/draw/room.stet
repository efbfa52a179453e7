// The room, the empty tank, and the lamp that lights them.
import shading { Rgb, Vec2, abs, exp, modulo, noise, rgb, smoothstep, vec2 }
import ../grain { bed_depth, tank_width }

const half_width: F32 = tank_width / 2
const glass_thickness: F32 = 2.5

// The lamp hangs over the middle of the tank, so the corners are dimmer and cooler.
pub fn light_at(at: Vec2) -> Rgb {
  away = (at - vec2(half_width, 190)) / vec2(620, 210)
  rgb(0.3, 0.3, 0.42).mix(rgb(1.1, 1.06, 1), exp(-away.length_squared()))
}

// `pixel` is the width of a pixel, in millimeters.
pub fn color_at(at: Vec2, pixel: F32) -> Rgb {
  outside = abs(at.x - half_width) - half_width
  if at.y < 0 { return bench(at, outside, pixel) }

  wall = lit_wall(at)
  if outside < 0 { return wall * (1 + graph_paper(at, pixel)) }

  glass =
    smoothstep(pixel, 0, outside - glass_thickness) * (0.4 + outside * 0.25) * exp(-at.y / 260)
  wall * 0.55 + rgb(0.1, 0.2, 0.22) * glass + rgb(0.3, 0.3, 0.34) * ruler(at, outside, pixel)
}

fn lit_wall(at: Vec2) -> Rgb {
  away = (at - vec2(half_width, 140)) / vec2(380, 150)
  plaster = 0.96 + 0.08 * noise(at * 1.7)
  (rgb(0.005, 0.006, 0.015) + rgb(0.02, 0.019, 0.04) * exp(-away.length_squared())) * plaster
}

// The back of the tank is ruled every 10 mm, and more strongly every 50.
fn graph_paper(at: Vec2, pixel: F32) -> F32 {
  fine = max(line_every(10, at.x, pixel), line_every(10, at.y, pixel))
  bold = max(line_every(50, at.x - half_width, pixel), line_every(50, at.y, pixel))
  (fine * 0.16 + bold * 0.3) * smoothstep(380, 150, at.y)
}

// Marks beside the glass measure depth from the surface as it was poured. There are none on the
// right, where the zoom buttons would cover them.
fn ruler(at: Vec2, outside: F32, pixel: F32) -> F32 {
  if at.x > 0 or at.y > bed_depth + 1 or outside < 4 or outside > 10 { return 0 }
  line_every(if outside < 7 { 10 } else { 50 }, at.y, pixel)
}

fn line_every(spacing: F32, position: F32, pixel: F32) -> F32 {
  smoothstep(pixel * 1.1, 0, abs(modulo(position + spacing / 2, spacing) - spacing / 2))
}

// The tank stands on a steel base, on a wooden bench.
fn bench(at: Vec2, outside: F32, pixel: F32) -> Rgb {
  wood = rgb(0.045, 0.023, 0.013) * (0.7 + 0.6 * noise(at * vec2(0.015, 0.9))) * exp(at.y / 30)
  steel = rgb(0.03, 0.034, 0.045) * (1 + 3 * exp(at.y * 1.5))
  wood.mix(steel, smoothstep(pixel, 0, max(-4 - at.y, outside - 6)))
}
