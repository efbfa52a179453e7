import random
import ./helpers { tank_after, wild_throw }
import ./grain
import ./layers { Layers }

const boulder = Stone(:boulder, 320.0, 260.0)

test "a stone opens a bowl with a raised rim, and lies at the bottom" {
  tank = tank_after([boulder])
  expect 90 < tank.bed.height(320) < 120
  expect tank.bed.height(225) > 158 and tank.bed.height(415) > 158
  expect 150 < tank.bed.columns[..60].sum(stack => stack.size) / 60 < 155
  expect (tank.stones[0].motion.y - tank.surface[320]).abs() < 10.0
}

test "a curtain of sand flies out on both sides" {
  var tank = Tank(Layers.of(:rainbow).pour())
  tank.throw(boulder)
  for _ in 0..70 { tank.step() }
  high = tank.bed.loose.filter(it => it.motion.y > 180.0)
  expect high.count(it => it.motion.x < 280.0) > 500 and high.count(it => it.motion.x > 360.0) > 500
}

test "outside the rim, sand from deeper down lies on top" {
  tank = tank_after([boulder])
  for column in [190, 200, 210, 430, 440, 450] {
    blanket = tank.bed.columns[column][152..].map(grain.home_depth)
    (lower, upper) = (blanket[..3].sum() / 3, blanket[blanket.size - 3..].sum() / 3)
    expect upper > lower + 8
  }
}

test "sand that's out of reach stays at home" {
  tank = tank_after([boulder])
  expect tank.bed.columns[320][5] == grain.poured_at(320, 144)
  expect tank.bed.columns[150][149] == grain.poured_at(150, 0)
}

test "a heavier or a faster stone digs deeper" {
  floors = [Stone(:pebble, 320.0, 260.0), Stone(:pebble, 320.0, 260.0, vy: -9.0), boulder].map(
    stone => tank_after([stone]).bed.height(320)
  )
  expect floors[0] > floors[1] > floors[2]
}

test "after a volley of wild throws the sand comes to rest, with no cliffs" {
  set_time_limit(120s)
  var chance = random.new(each(0..12))
  tank = tank_after(List.filled_by(5, _ => wild_throw(edit chance)))
  expect tank.bed.tally().resting == 96_000
  for column in 1..tank_width {
    expect (tank.bed.height(column) - tank.bed.height(column - 1)).abs() <= 2
  }
}

test "stones that keep striking one spot by the glass never reach the floor" {
  tank = tank_after(List.filled(12, Stone(:boulder, 0.0, 300.0, vy: -10.0)))
  expect tank.surface.all(height => height > 10.0)
}

test "a stone that's already touching the sand doesn't scramble the crater before it" {
  tank = tank_after([boulder, Stone(:pebble, 30.0, 150.0)])
  expect tank.bed.columns[320][..90].all(it => grain.home_depth(it) > 40)
}
