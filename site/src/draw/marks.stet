// Lines, dots and rings that are drawn over the tank. They stay the same width at any zoom.
import gpu
import graphics as g
import shading { Quad, Rgba, Vec2, abs, rgba, saturate, white }
import ../places { Point }

pub const outline = rgba(0.004, 0.004, 0.01, 1)

// A mark covers what's within half its `width` of a line, or if it's a ring, what's `radius` from
// the line. Both are in CSS pixels.
pub type Mark { from: Vec2, to: Vec2, width: F32, radius: F32 = 0, color: Rgba }

pub fn line(from: Point, to: Point, width: F32, color: Rgba) -> Mark {
  Mark { from: from.to_f32(), to: to.to_f32(), width, color }
}

pub fn dot(at: Point, width: F32, color: Rgba) -> Mark { line(at, at, width, color) }

pub fn ring(at: Point, radius: F32, width: F32, color: Rgba) -> Mark {
  Mark { ..dot(at, width, color), radius }
}

// A white line with dark edges, which shows against any color.
pub fn outlined_path(path: [Point]) -> List<Mark> {
  var drawn = List<Mark>()
  for at in 1..path.size { drawn.push(line(path[at - 1], path[at], 5, outline)) }
  for at in 1..path.size { drawn.push(line(path[at - 1], path[at], 2, white.opaque())) }
  drawn
}

// `unit` is the width of a CSS pixel, in millimeters.
pub fn draw(edit pass: g.RenderPass, marks: [Mark], unit: F32) {
  pass.draw_quads(
    gpu.Buffer.of(marks),
    :alpha,
    mark => Quad.stroke(mark.from, mark.to, (mark.radius + mark.width / 2 + 1) * unit),
    (fragment, mark) => {
      away = abs(mark.distance_to(fragment.position_2d()) / unit - mark.radius)
      mark.color.rgb().with_alpha(mark.color.a * saturate(mark.width / 2 + 0.5 - away))
    },
  )
}

fn Mark.distance_to(self, at: Vec2) -> F32 {
  span = @to - @from
  along = saturate((at - @from).dot(span) / max(span.length_squared(), 0.000001))
  (at - @from - span * along).length()
}
