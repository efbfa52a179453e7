test "any window shows the whole tank at first, standing at the bottom" {
  var camera = Camera()
  camera.resize(each(390.0, 1400.0), each(300.0, 800.0))
  (left, right) = (camera.to_window(point(0.0, 0.0)), camera.to_window(point(640.0, 280.0)))
  expect 0.0 < left.x < right.x < camera.width
  expect 0.0 < right.y and camera.height * 0.9 < left.y < camera.height
}

test "a zoom keeps the same grain under the pointer" {
  var camera = Camera()
  before = camera.to_tank(point(300.0, 280.0))
  camera.follow(gestures.Motion { x: 300.0, y: 280.0, scale: 3.0 })
  expect (camera.to_window(before) - point(300.0, 280.0)).length() < 0.001
  expect camera.scale() == Camera().scale() * 3.0
}

test "the tank can't be dragged out of sight, and pulling back shows it all again" {
  var camera = Camera()
  camera.follow(gestures.Motion { x: 0.0, y: 0.0, dx: 9000.0, dy: -9000.0, scale: 4.0 })
  expect (camera.to_tank(point(0.0, 500.0)) - point(-26.0, -14.0)).length() < 0.001

  camera.pull_back()
  for _ in 0..100 { camera.ease(0.05) }
  expect camera == Camera()
}
