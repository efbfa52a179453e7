// Which part of the tank the window shows.
import extra/gestures
import ./grain { tank_width }
import ./places { Point, point }

// The whole scene is the tank, with some air over it and a strip of the bench.
const margin = 26.0
const scene_width = tank_width + 2.0 * margin
const scene_height = 300.0
const bench = 14.0
const most_zoom = 12.0

// The air to show over sand that has outgrown the scene, which leaves room for a caption.
const headroom = 60.0

// At a `zoom` of 1.0, the whole scene just fits in the window.
data Shot { middle: Point, zoom: F64 }

const whole_scene = Shot { middle: point(tank_width / 2, 0.0), zoom: 1.0 }

// `width` and `height` are the window's. The camera eases from its `shot` toward its `goal`.
// `peak` is the top of the sand, and `least_zoom` is under 1.0 if it takes that to show it.
pub type Camera {
  pub readonly width: F64 = 960.0,
  pub readonly height: F64 = 500.0,
  shot: Shot = whole_scene,
  goal: Shot = whole_scene,
  peak: F64 = 0.0,
  least_zoom: F64 = 1.0,
}

pub fn Camera.new() -> Camera { Camera {} }

pub fn Camera.resize(edit self, width: F64, height: F64) {
  (@width, @height) = (max(width, 1.0), max(height, 1.0))
}

// Widens the widest view if sand this high wouldn't fit in it, and otherwise puts it back. A closer
// view stays where it is.
pub fn Camera.make_room_for(edit self, peak: F64) {
  @peak = peak
  usual_span = @height / @scale_at(1.0)
  widest = if bench + peak <= usual_span { 1.0 } else { usual_span / (bench + peak + headroom) }
  if widest == @least_zoom { return }

  stays_close = @is_zoomed_in() and @goal.zoom > widest
  @least_zoom = widest
  if not stays_close { @pull_back() }
}

// How high the window can be panned. Any more than this would let the widest view lose the floor.
fn Camera.ceiling(self) -> F64 {
  if @peak <= scene_height { return scene_height }
  (@height / @scale_at(@least_zoom) - bench).clamp(@peak, @peak + headroom)
}

// How many pixels a millimeter covers.
pub fn Camera.scale(self) -> F64 { @scale_at(@shot.zoom) }

fn Camera.scale_at(self, zoom: F64) -> F64 {
  min(@width / scene_width, @height / scene_height) * zoom
}

// The middle of a shot, moved as far as is needed to keep it on the scene.
fn Camera.middle_of(self, shot: Shot) -> Point {
  half = point(@width, @height) / @scale_at(shot.zoom) / 2.0
  (leeway, lowest) = (max(scene_width / 2.0 - half.x, 0.0), half.y - bench)
  point(
    shot.middle.x.clamp(tank_width / 2 - leeway, tank_width / 2 + leeway),
    shot.middle.y.clamp(lowest, max(@ceiling() - half.y, lowest)),
  )
}

pub fn Camera.to_tank(self, pixel: Point) -> Point {
  @middle_of(@shot) + point(pixel.x - @width / 2.0, @height / 2.0 - pixel.y) / @scale()
}

pub fn Camera.to_window(self, place: Point) -> Point {
  offset = (place - @middle_of(@shot)) * @scale()
  point(@width / 2.0 + offset.x, @height / 2.0 - offset.y)
}

// Pans and zooms at once, so that what was under the gesture stays under it.
pub fn Camera.follow(edit self, gesture: gestures.Motion) {
  held = @to_tank(point(gesture.x - gesture.dx, gesture.y - gesture.dy))
  @shot.zoom = (@shot.zoom * gesture.scale).clamp(@least_zoom, most_zoom)
  @shot.middle = @middle_of(@shot) + held - @to_tank(point(gesture.x, gesture.y))
  @goal = @shot
}

// Starts to move in on a place, until the window shows this many millimeters across.
pub fn Camera.frame(edit self, middle: Point, across: F64) {
  @goal = Shot { middle, zoom: (@width / across / @scale_at(1.0)).clamp(@least_zoom, most_zoom) }
}

pub fn Camera.pull_back(edit self) { @goal = Shot { ..whole_scene, zoom: @least_zoom } }

pub fn Camera.is_zoomed_in(self) -> Bool { @goal.zoom > @least_zoom }

pub fn Camera.can_zoom_in(self) -> Bool { @goal.zoom < most_zoom }

pub fn Camera.ease(edit self, seconds: F64) {
  share = 1.0 - (-4.0 * seconds).exp()
  gap = @middle_of(@goal) - @middle_of(@shot)
  @shot = if gap.length() < 0.02 and (@goal.zoom - @shot.zoom).abs() < 0.0002 {
    @goal
  } else {
    Shot {
      middle: @middle_of(@shot) + gap * share,
      zoom: @shot.zoom + (@goal.zoom - @shot.zoom) * share,
    }
  }
}

// Starts to zoom toward the surface of the sand, or away from it.
pub fn Camera.zoom_by(edit self, factor: F64) {
  middle = if @is_zoomed_in() { @middle_of(@goal) } else { point(tank_width / 2, grain.bed_depth) }
  @goal = Shot { middle, zoom: (@goal.zoom * factor).clamp(@least_zoom, most_zoom) }
}
