// Where the ruler's numbers go, so that some are in sight wherever the camera looks.
import ./camera { Camera }
import ./grain { bed_depth }
import ./places { Point, point }

// The ruler stands this many millimeters outside the glass, unless that's too near the window's
// edge.
const offset = 18.0

// These are in pixels, and are about half of a number's width and height.
const side_margin = 12.0
const end_margin = 7.0

const fewest_notches = 3

// `depth` is in millimeters below the level surface, and `at` is in the window's pixels.
pub data Notch { key depth: Int, at: Point }

// They're listed from the top down, and go above the surface only if too little sand is in view.
pub fn notches(camera: Camera) -> List<Notch> {
  step = step_for(camera.height / camera.scale())
  x = max(camera.to_window(point(-offset, 0.0)).x, side_margin)
  var found = List<Notch>()
  for height in 0..=camera.to_tank(point(0.0, end_margin)).y.floor().to_int_clamped() by step {
    if height > bed_depth and found.size >= fewest_notches { break }
    y = camera.to_window(point(0.0, F64(height))).y
    if y <= camera.height - end_margin {
      found.push(Notch { depth: bed_depth - height, at: point(x, y) })
    }
  }

  found.reversed()
}

// The widest step that fits four times in a view of this many millimeters. Each divides the bed.
fn step_for(span: F64) -> Int {
  [50, 25, 10].first_where(step => F64(step) * 4.0 <= span) else 5
}

pub fn Notch.number(self) -> Text {
  if @depth < 0 { "+{-@depth}" } else { "{@depth}" }
}
