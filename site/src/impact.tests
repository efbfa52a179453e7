fn level_impact(x: F64 = 320.0, slant: F64 = 0.0) -> Impact {
  Impact(x, 80.0, slant, List.filled(tank_width, 150.0))
}

// Follows a grain until the flow has stopped and it's no longer over the ground.
fn follow(impact: Impact, column: Int, row: Int) -> Motion {
  var moving = Motion.setting_out(motion.Trip { column, row }), tick = 0
  while if moving.phase == :flying { moving.y > 150.0 } else { tick < impact.duration } {
    impact.move(edit moving, tick, 1)
    tick += 1
  }

  moving
}

test "shallow sand is thrown past the rim, and farther the nearer it was to the stone" {
  (near, far) = (follow(level_impact(), 345, 147), follow(level_impact(), 375, 147))
  expect near.phase == :flying and far.phase == :flying
  expect near.x > far.x > 400.0
}

test "deep sand is pressed down, and isn't thrown" {
  deep = follow(level_impact(), 320, 110)
  expect deep.phase == :flowing and 110.5 - deep.y > 3.0
}

test "a slanting stone throws sand farther ahead than behind" {
  ahead = follow(level_impact(slant: 0.7), 369, 147).x - 320.0
  behind = 320.0 - follow(level_impact(slant: 0.7), 270, 147).x
  expect ahead > behind + 10.0
}

test "no sand flows through the glass" {
  expect level_impact(x: 20.0).velocity_at(0.0, 120.0).0 == 0.0
  expect level_impact(x: 630.0).velocity_at(640.0, 120.0).0 == 0.0
}
