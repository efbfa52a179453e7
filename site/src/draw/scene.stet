// Draws a frame, from the back of the room to the front.
import browser
import graphics as g
import shading { Camera2d, black, vec2 }
import ../camera { Camera }
import ../places { Point }
import ../world { World }
import ./curtain
import ./dust
import ./marks
import ./outcrop
import ./room
import ./sand
import ./sights
import ./stones
import ./trail

pub fn draw(world: World, canvas: HTMLCanvasElement) {
  var frame = g.Frame.new(canvas)
  haze = dust.stir(edit frame, world)
  whole = view_of(world.camera)
  pixel = whole.size.x / F32(frame.width)
  frame.render_to_screen(black, (edit pass) => {
    pass.camera = whole
    pass.fill(fragment => {
      at = fragment.position_2d()
      room.color_at(at, pixel) + dust.glow_at(haze, at)
    })

    // Stones go behind the sand, so that they never hide a grain.
    stones.draw(edit pass, world, pixel)
    sand.draw(edit pass, world, pixel)
    marks.draw(
      edit pass,
      outcrop.marks_for(world) + trail.marks_for(world) + sights.marks_for(world),
      F32(1.0 / world.camera.scale()),
    )
    curtain.draw(edit pass, world)
  })
}

// Its height is negative, so that shaders work in the tank's millimeters, with y up.
fn view_of(camera: Camera) -> Camera2d {
  corner = camera.to_tank(Point { x: 0.0, y: 0.0 })
  size = vec2(F32(camera.width), F32(-camera.height)) / F32(camera.scale())
  Camera2d { top_left: vec2(F32(corner.x), F32(corner.y)), size }
}
