// The keyboard's pointer. The arrows move it, and Space or Enter is its button.
import extra/gestures
import ../places { Point, point }
import ../session { send }

const step = 10.0
const fine_step = 1.0

// It's in the window's pixels, and starts in the air over the middle of the tank.
var moved_to: Point? = none
var is_pressed = false

live camera = session.shown.camera
live at = in_window(@moved_to else point(@camera.width / 2.0, (@camera.height / 4.0).floor()))

fn in_window(pixel: Point) -> Point {
  point(pixel.x.clamp(0.0, @camera.width), pixel.y.clamp(0.0, @camera.height))
}

pub fn key_down(event: KeyEvent) {
  if event.ctrl or event.alt or event.meta { return }
  distance = if event.shift { fine_step } else { step }
  match event.key {
    "ArrowLeft" => move_by(point(-distance, 0.0))
    "ArrowRight" => move_by(point(distance, 0.0))
    "ArrowUp" => move_by(point(0.0, -distance))
    "ArrowDown" => move_by(point(0.0, distance))
    " " | "Enter" => if not event.repeat { press() }
    "Escape" => cancel()
    else => return
  }

  event.prevent_default()
}

pub fn key_up(event: KeyEvent) {
  if event.key is " " | "Enter" and replace(edit @is_pressed, false) { send(:release) }
}

pub fn cancel() {
  if replace(edit @is_pressed, false) { send(:leave) }
}

fn press() {
  if not replace(edit @is_pressed, true) { send(:press(@at)) }
}

// At the window's edge, it pans the camera.
fn move_by(offset: Point) {
  wanted = @at + offset
  @moved_to = in_window(wanted)
  if @at != wanted {
    send(:move_camera(gestures.Motion { x: @at.x, y: @at.y, dx: -offset.x, dy: -offset.y }))
  }

  send(:point_at(@at))
}

pub view Crosshair() {
  <span class="crosshair" aria-hidden="true" style.left="{@at.x}px" style.top="{@at.y}px">
    if @moved_to is none {
      <small>"Arrows move. Space touches, or hold it to drag."</small>
    }
  </span>
}
