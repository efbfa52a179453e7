import random
import extra/gestures

test "the widest view is marked every 50 mm, beside the glass" {
  var camera = Camera()
  camera.resize(1384.0, 600.0)
  expect notches(camera).map(it => (it.number(), it.at.x, it.at.y))
    == [("0", 16.0, 272.0), ("50", 16.0, 372.0), ("100", 16.0, 472.0), ("150", 16.0, 572.0)]
}

test "a view of the air alone is marked with heights" {
  var camera = Camera()
  camera.resize(692.0, 300.0)
  camera.follow(gestures.Motion { x: 300.0, y: 0.0, dy: 9000.0, scale: 6.0 })
  expect notches(camera).map(it => it.number()) == ["+130", "+120", "+110"]
}

test "any view has three numbers or more in the window, each at its own depth and clear of the next" {
  var chance = random.new(each(0..200)), camera = Camera()
  camera.resize(F64(chance.between(320, 2560)), F64(chance.between(180, 1400)))
  camera.make_room_for(F64(chance.between(150, 500)))
  for _ in 0..10 {
    (x, y) = (chance.float() * camera.width, chance.float() * camera.height)
    (dx, dy) = (F64(chance.between(-900, 900)), F64(chance.between(-900, 900)))
    camera.follow(gestures.Motion { x, y, dx, dy, scale: 0.2 + chance.float() * 3.0 })
    found = notches(camera)
    expect found.size >= 3
    for index, it in found {
      expect 12.0 <= it.at.x < camera.width / 2.0 and 6.9 < it.at.y < camera.height - 6.9
      expect (150.0 - camera.to_tank(it.at).y - F64(it.depth)).abs() < 0.001
      expect index == 0 or it.at.y - found[index - 1].at.y > 14.0
    }
  }
}
