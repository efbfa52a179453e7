import ./helpers { tank_after }
import ./stone { Stone, Weight }

test "a touch finds the very grain that's there, and none in the air or outside the glass" {
  tank = tank_after([])
  expect grain_near(point(10.9, 140.2), tank) == grain.poured_at(10, 9)
  expect grain_near(point(639.5, 152.0), tank) == grain.poured_at(639, 0)
  expect grain_near(point(10.0, 160.0), tank) is none
  expect grain_near(point(-9.0, 100.0), tank) is none
}

test "a grain that never moved has a journey that goes nowhere" {
  journey = Journey.of(grain.poured_at(10, 100), tank_after([Stone(:cobble, 320.0, 250.0)]))
  expect journey.path == [point(10.5, 49.5), point(10.5, 49.5)] and journey.thrown_by.is_empty()
}

test "a grain in the blanket came from inside the bowl, through the air" {
  tank = tank_after([Stone(:boulder, 320.0, 250.0)])
  journey = Journey.of(tank.bed.columns[450][158], tank)
  expect 320.0 < journey.start().x < 400.0 and 115.0 < journey.start().y < 145.0
  expect journey.end() == point(450.5, 158.5)
  expect journey.path.any(place => place.y > 175.0) and journey.thrown_by == [0]
}

test "a grain can be picked out of the air, and its journey ends where it is" {
  var tank = tank_after([])
  tank.throw(Stone(:boulder, 320.0, 250.0))
  for _ in 0..70 { tank.step() }
  flying = tank.bed.loose.first_where(it => it.motion.y > 220.0) else panic("no curtain")
  expect grain_near(flying.motion.place(), tank) == flying.grain
  expect Journey.of(flying.grain, tank).end() == flying.motion.place()
}

// The stones come in quick succession, so some sand lands in a crater that's still being dug.
test "a journey has every place in the air where the grain was really seen, and no others" {
  set_time_limit(120s)
  var tank = tank_after([])
  for x in [250.0, 360.0, 200.0, 30.0] { tank.throw(Stone(:cobble, x, 200.0)) }
  var seen = Map<Grain, List<Point>>()
  while not tank.is_still() {
    tank.step()
    for it in tank.bed.loose {
      if it.grain % 23 != 0 or it.motion.y < 195.0 { continue }
      seen.get_or_insert(it.grain, []).push(it.motion.place())
    }
  }

  for traveler, places in seen {
    expect Journey.of(traveler, tank).path.filter(place => place.y >= 195.0) == places
  }

  expect seen.count((traveler, _) => Journey.of(traveler, tank).thrown_by.size > 1) > 10
}

// How a grain was seen to move at each tick, from when an impact took it until it came down.
data Leg { impact: Int, seen: List<Motion> = [] }

// The last place is never seen, since a grain falls to it and lands within one tick.
fn Leg.places(self) -> List<Point> {
  var landing = copy @seen[@seen.size - 1]
  landing.fall()
  (@seen + [landing]).map(it => it.place())
}

fn Leg.is_thrown(self) -> Bool { @seen.any(it => it.phase == :flying and it.vy > 0.0) }

fn Leg.is_a_jostle(self) -> Bool {
  not @is_thrown() and @places().all(place => (place - @seen[0].place()).length() < 2.0)
}

fn expect_journey(traveler: Grain, tank: Tank, legs: [Leg]) {
  journey = Journey.of(traveler, tank)
  var at = 1
  for leg in legs {
    places = leg.places()
    if journey.path[at..min(at + places.size, journey.path.size)] == places {
      at += places.size
    } else {
      expect leg.is_a_jostle()
    }
  }

  expect at == journey.path.size - 1
  expect journey.thrown_by == legs.filter(leg => leg.is_thrown()).map(leg => leg.impact)
}

test "a journey has each tick's real place, underground too, and leaves out only jostles and slides" {
  set_time_limit(240s)
  (weight, slant) = each((Weight.boulder, 0.0), (Weight.cobble, 4.0), (Weight.pebble, -7.0))
  var tank = tank_after([]), watched = Map<Grain, List<Leg>>(), tick = 0
  for x in [250.0, 360.0, 200.0, 30.0, 620.0] { tank.throw(Stone(weight, x, 200.0, vx: slant)) }
  while not tank.is_still() {
    tank.step()
    tick += 1
    for it in tank.bed.loose {
      if it.grain % 7 != 0 { continue }
      edit legs = watched.get_or_insert(it.grain, [])
      if it.motion.trip.ticks == 0 { legs.push(Leg { impact: tank.impacts.size - 1 }) }
      legs[legs.size - 1].seen.push(it.motion)

      // A few grains are traced on their way, and different ones at each tick.
      if it.grain % 499 != tick % 499 { continue }
      so_far = legs[legs.size - 1].seen.map(seen => seen.place()) + [it.motion.place()]
      path = Journey.of(it.grain, tank).path
      expect path[path.size - so_far.size..] == so_far
    }
  }

  for traveler, legs in watched { expect_journey(traveler, tank, legs) }

  all_legs = watched.values().flat_map(legs => legs).filter(leg => not leg.is_a_jostle())
  expect all_legs.count(leg => leg.is_thrown()) > 100
  expect all_legs.count(leg => leg.seen.all(it => it.phase == :flowing)) > 100
  expect all_legs.any(leg => leg.seen[0].phase == :riding)
}
