test "sand goes down under the source, and up and out beside it" {
  expect current_at(0.0, -0.4, 0.0).vy < 0.0
  (left, right) = (current_at(-0.7, 0.0, 0.0), current_at(0.7, 0.0, 0.0))
  expect right.vx > 0.0 and right.vy > 0.0
  expect (left.vx, left.vy) == (-right.vx, right.vy)
}

test "sand beyond the flow's reach stays still" {
  expect current_at(1.0, -0.8, 0.1) == Current { vx: 0.0, vy: 0.0, streamline: 0.0 }
}

test "as much sand leaves each place under the source as enters it" {
  (x, y, lean) = (each(-0.8, -0.2, 0.1, 0.6), each(-0.1, -0.4, -0.7), each(0.0, 0.12))
  step = 0.0001
  across = current_at(x + step, y, lean).vx - current_at(x - step, y, lean).vx
  upward = current_at(x, y + step, lean).vy - current_at(x, y - step, lean).vy
  expect ((across + upward) / step).abs() < 0.01
}
