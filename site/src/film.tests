import random
import ./helpers { tank_after, wild_throw }
import ./stone { Stone }

// Whether the film still finds something to do, a few seconds after the sand has stopped.
fn stays_busy_after(stones: [Stone]) -> Bool {
  var tank = tank_after([]), film = Film(tank)
  for stone in stones { tank.throw(stone) }
  while not tank.is_still() { _ = film.roll(edit tank, 0.05, :normal) }
  _ = film.roll(edit tank, 3.0, :normal)
  film.roll(edit tank, 0.05, :normal)
}

test "soon after the sand stops, so does the work" {
  expect not stays_busy_after([Stone(:cobble, 320.0, 250.0)])
}

test "nothing goes on changing, however the stones were thrown" {
  set_time_limit(120s)
  var chance = random.new(each(0..6))
  expect not stays_busy_after(List.filled_by(3, _ => wild_throw(edit chance)))
}
