import ./helpers { tank_after }

test "the shader reads back every color, and places from one corner to the other" {
  (x, y) = (each(0.0, 0.5, 317.0625, 640.0), each(0.0, 149.5, 1000.0))
  for pigment in Pigment.all {
    word = pack(x, y, pigment)
    expect place_in(word) == vec2(F32(x), F32(y)) and Pigment.all[pigment_in(word)] == pigment
  }
}

test "the hardest throws send no grain beyond the lengths that a snapshot keeps" {
  var tank = tank_after([])
  for x in [320.0, 10.0, 630.0, 130.0] { tank.throw(Stone(:boulder, x, 900.0, vy: -40.0)) }
  while not tank.is_still() {
    tank.step()
    expect tank.bed.loose.all(it => 0.0 <= it.motion.x <= 640.0 and 0.0 <= it.motion.y <= 1000.0)
    expect tank.bed.columns.all(stack => stack.size <= 1000)
  }
}
