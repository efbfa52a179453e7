// A place in the tank, in millimeters, or in the window, in CSS pixels from its top left corner.
import vectors

pub type Point = vectors.Vec2<F64>

pub fn point(x: F64, y: F64) -> Point { vectors.vec2(x, y) }
