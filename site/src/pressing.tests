import extra/gestures
import ./commands { Command, obey }
import ./helpers { any_pixel, drag, middles, on_phone, place, run_for, slip, tap, wait_for_craters }

fn strike_after(take world: World, pixels: F64) -> F64 {
  slip(edit world, point(320.0, 280.0), pixels)
  run_for(edit world, 2)
  world.tank().impacts[0].x
}

fn after_press(take world: World, from: Point, path: [Point]) -> World {
  obey(edit world, :press(from))
  for pixel in path { obey(edit world, :point_at(pixel)) }
  obey(edit world, :release)
  world
}

test "a tap in the air drops the chosen stone there, and a tap in the sand drops none" {
  var world = World()
  obey(edit world, :choose_weight(:pebble))
  tap(edit world, 400.0, 100.0)
  tap(edit world, 200.0, 250.0)
  run_for(edit world, 1)
  expect world.tank().stones.map(stone => (stone.weight, stone.motion.x.round()))
    == [(:pebble, 200.0)]
}

test "a drag throws the stone its way" {
  var world = World()
  drag(edit world, point(200.0, 250.0), point(280.0, 190.0))
  run_for(edit world, 1)
  expect 300.0 < world.tank().impacts[0].x < 334.0
}

test "a tap drops a stone straight, even while the camera is moving" {
  var world = World()
  obey(edit world, :zoom_by(3.0))
  obey(edit world, :press(point(100.0, 50.0)))
  world.advance(0.05)
  obey(edit world, :release)
  expect world.tank().incoming[0].motion.vx == 0.0
}

test "on a phone, a tap that slips drops its stone, and a drag of 12 pixels throws it" {
  expect [4.0, 9.0].map(pixels => strike_after(on_phone(), pixels).round()) == [320.0, 320.0]
  expect 575.0 < strike_after(on_phone(), 12.0) < 585.0
}

// This is the canvas in a window of 1384 by 900.
test "where a millimeter is two pixels, a drag of 11 only drops its stone, and one of 13 throws it" {
  var world = World()
  world.camera.resize(1384.0, 782.0)
  expect world.camera.scale() == 2.0
  expect [11.0, 13.0].map(pixels => strike_after(world, pixels).round()) == [320.0, 523.0]
}

test "on a phone, a tap that slips places a crater or chooses it, and a longer drag moves it" {
  var world = on_phone()
  obey(edit world, :enter(:setting))
  for _ in 0..2 {
    slip(edit world, point(320.0, 140.0), 9.0)
    expect world.draft.plan.sites == [Site { middle: 320, span: :medium }]
    expect world.draft.chosen == 320
  }

  obey(edit world, :undo)
  expect middles(world) == []
  for pixels in [9.0, 17.0] { slip(edit world, point(320.0, 140.0), pixels) }
  expect middles(world) == [350]
}

test "on a phone, a crater that's dragged down only moves if it also goes 4 pixels sideways" {
  var world = on_phone()
  place(edit world, [(:medium, 320)])
  slip(edit world, point(320.0, 140.0), 3.0, down: 30.0)
  expect middles(world) == [320]
  slip(edit world, point(320.0, 140.0), 5.0, down: 30.0)
  expect middles(world) == [330]
}

// The plan's craters leave room for more, so that some presses place one and some move one.
test "in any view, a press is a tap where it began just if it's let go under 10 pixels from there" {
  set_time_limit(180s)
  mode = each(Mode.throwing, :setting)
  var start = World(), chance = random.new(each(0..3))
  place(edit start, [(:small, 100), (:medium, 330)])
  obey(edit start, :enter(mode))
  for _ in 0..100 {
    var world = copy start
    (width, height) = (chance.between(300, 1400), chance.between(120, 900))
    world.camera.resize(F64(width), F64(height))
    zoom = [1.0, 1.0 + chance.float() * 11.0][chance.below(2)]
    world.camera.follow(gestures.Motion { x: F64(chance.below(width)), y: 0.0, scale: zoom })
    from = point(F64(chance.below(width)), F64(chance.below(height / 3)))
    (right, down) = (chance.between(-12, 12), chance.between(-12, 12))
    to = from + point(F64(right), F64(down))
    (began, ended) = (world.camera.to_tank(from), world.camera.to_tank(to))

    pressed = after_press(world, from, [any_pixel(edit chance), to])
    if right * right + down * down < 100 {
      tapped = after_press(world, from, [])
      expect pressed.tank().incoming == tapped.tank().incoming and pressed.draft == tapped.draft
    } else if mode == :throwing {
      drawn = ended - began
      stone = if drawn.length() < 6.0 {
        aim.dropped(:cobble, began)
      } else {
        aim.thrown(:cobble, began, drawn)
      }

      expect pressed.tank().incoming == [stone]
    } else if world.draft.plan.turn_at(began.x) is some(turn) {
      moved = if right.abs() < 4 { 0.0 } else { ended.x - began.x }
      wanted = F64(world.draft.plan.sites[turn].middle) + moved
      expect (F64(pressed.draft.plan.sites[turn].middle) - wanted).abs() < 5.001
    } else if pressed.draft.refusal is none {
      expect (F64(pressed.draft.plan.sites[2].middle) - ended.x).abs() < 5.001
    }
  }
}

test "a press that's canceled throws nothing" {
  var world = World()
  for command in [Command.press(point(400.0, 50.0)), :leave, :release] { obey(edit world, command) }
  expect world.tank().is_still()
}

test "wherever a press goes, canceling it leaves the layers, the craters and the journey alone" {
  set_time_limit(180s)
  (mode, pace) = (each(Mode.throwing, :painting, :challenge, :setting), each(Pace.normal, :paused))
  var start = World(), chance = random.new(Int(mode))
  tap(edit start, 300.0, 200.0)
  run_for(edit start, 1)
  for command in [Command.choose_pace(pace), :enter(mode)] { obey(edit start, command) }
  wait_for_craters(edit start)

  for _ in 0..20 {
    var world = copy start
    if chance.below(3) > 0 {
      for command in [Command.press(any_pixel(edit chance)), :release] { obey(edit world, command) }
    }

    var untouched = copy world
    obey(edit world, :press(any_pixel(edit chance)))
    for _ in 0..chance.below(3) { obey(edit world, :point_at(any_pixel(edit chance))) }
    for command in [Command.leave, :release] { obey(edit world, command) }
    expect world.layers() == untouched.layers() and world.draft.plan == untouched.draft.plan
    expect world.display.traced?.journey == untouched.display.traced?.journey

    obey(edit world, :enter(:throwing))
    obey(edit untouched, :enter(:throwing))
    expect world.tank() == untouched.tank()
  }
}
