// Which part of the tank the window shows.
import ./grain { tank_width }
import ./places { Point }

// The whole scene is the tank, with some air over it and a strip of the bench.
const margin = 26.0
const scene_width = tank_width + 2.0 * margin
const scene_height = 310.0
const bench = 14.0

// `width` and `height` are the window's.
pub type Camera { pub readonly width: F64 = 960.0, pub readonly height: F64 = 500.0 }

pub fn Camera.new() -> Camera { Camera {} }

pub fn Camera.resize(edit self, width: F64, height: F64) {
  (@width, @height) = (max(width, 1.0), max(height, 1.0))
}

// How many pixels a millimeter covers.
pub fn Camera.scale(self) -> F64 { min(@width / scene_width, @height / scene_height) }

fn Camera.middle(self) -> Point {
  Point { x: tank_width / 2, y: @height / @scale() / 2.0 - bench }
}

pub fn Camera.to_tank(self, pixel: Point) -> Point {
  Point {
    x: @middle().x + (pixel.x - @width / 2.0) / @scale(),
    y: @middle().y - (pixel.y - @height / 2.0) / @scale(),
  }
}

pub fn Camera.to_window(self, place: Point) -> Point {
  Point {
    x: @width / 2.0 + (place.x - @middle().x) * @scale(),
    y: @height / 2.0 - (place.y - @middle().y) * @scale(),
  }
}
