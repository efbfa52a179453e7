import random
import extra/gestures
import ./commands { obey }
import ./demo { Cue }
import ./helpers { drag, is_in_window, on_laptop, run_for, tap }
import ./layers { Pattern }
import ./readout { Readout }

// Some depths are in the air or under the floor, where a stroke changes nothing.
data Stroke { paint: Pigment, from: Int, to: Int } where -9 <= from <= 159 and -9 <= to <= 159

// A stroke that's `held` is still going when the next thing is done, as with two hands.
type Brushwork =
  | stroke(Stroke)
  | held(Stroke)
  | canceled(Stroke)
  | pattern(Pattern)
  | undo
  | reopen(by_way_of_challenge: Bool)

fn hold(edit world: World, stroke: Stroke) {
  pixels = [stroke.from, (stroke.from + stroke.to) / 2, stroke.to].map(
    depth => world.camera.to_window(point(300.0, 149.5 - F64(depth)))
  )
  obey(edit world, :choose_paint(stroke.paint))
  obey(edit world, :press(pixels[0]))
  for pixel in pixels { obey(edit world, :point_at(pixel)) }
}

fn perform(edit world: World, work: Brushwork) {
  if work is :stroke(stroke) | :held(stroke) | :canceled(stroke) { hold(edit world, stroke) }
  match work {
    :stroke(_) => obey(edit world, :release)
    :held(_) => {}
    :canceled(_) => obey(edit world, :leave)
    :pattern(pattern) => obey(edit world, :choose_pattern(pattern))
    :undo => obey(edit world, :undo)
    :reopen(by_way_of_challenge) => {
      obey(edit world, :enter(if by_way_of_challenge { :challenge } else { :throwing }))
      obey(edit world, :enter(:painting))
    }
  }
}

test "whatever is painted, Undo goes back through each change since Paint was opened" (
  works: List<Brushwork>,
) {
  set_time_limit(120s)
  var world = World(), history: List<Layers> = [Layers.of(:rainbow)]
  obey(edit world, :enter(:painting))
  for work in works + List.filled(works.size, Brushwork.undo) {
    perform(edit world, work)
    latest = copy history[history.size - 1]
    painted = match work {
      :stroke(it) | :held(it) => latest.painted(it.from, it.to, it.paint)
      :pattern(pattern) => Layers.of(pattern)
      else => latest
    }

    if painted != latest { history.push(painted) }
    if work == :undo and history.size > 1 { history.truncate(history.size - 1) }
    if work is :reopen(_) { history = [latest] }
    expect world.layers() == history[history.size - 1]
    if work is not :held(_) { expect Readout.of(world).can_undo == (history.size > 1) }
  }
}

test "strokes that are all taken back leave the crater, and its stone can still be undone" {
  var world = World()
  obey(edit world, :choose_weight(:boulder))
  tap(edit world, 300.0, 200.0)
  run_for(edit world, 5)
  cratered = copy world.tank()
  obey(edit world, :enter(:painting))
  for y in [130.0, 60.0] { drag(edit world, point(50.0, y), point(50.0, y - 10.0)) }
  for command in [commands.Command.undo, :undo, :enter(:throwing)] { obey(edit world, command) }
  expect world.tank() == cratered

  obey(edit world, :undo)
  expect world.tank() == World().tank()
}

test "layers that the demo poured are kept only once the person chooses them" {
  var world = World()
  world.pour(Layers.of(:canyon))
  obey(edit world, :enter(:painting))
  perform(edit world, :canceled(Stroke { paint: :cobalt, from: 20, to: 40 }))
  perform(edit world, :stroke(Stroke { paint: :saffron, from: 1, to: 3 }))
  perform(edit world, :undo)
  expect world.take_chosen() is none

  perform(edit world, :pattern(:canyon))
  expect world.take_chosen() == Layers.of(:canyon) and world.take_chosen() is none
}

data Scene { layers: Layers, tank: Tank }

fn scene_of(world: World) -> Scene { Scene { layers: world.layers(), tank: world.tank() } }

type Deed = stone | smooth | start_demo | stop_demo | hurry_demo | replay | visit | wait | undo

// The model has just the scene from before the latest step, and whether that's a run of the demo.
test "whatever is done under Throw, Undo gives back all that was there before the latest step" {
  set_time_limit(300s)
  seed = each(0..4)
  var world = World(seed), chance = random.new(seed), before: Scene? = none, is_run = false
  for _ in 0..150 {
    now = scene_of(world)
    match Deed.all[chance.below(Deed.all.size)] {
      :stone => {
        obey(edit world, :choose_pace(:normal))
        tap(edit world, chance.float() * 640.0, 270.0)
        (before, is_run) = (now, false)
      }
      :smooth => {
        obey(edit world, :smooth)
        if now.tank.stones.size + now.tank.incoming.size > 0 { (before, is_run) = (now, false) }
      }
      :start_demo => {
        obey(edit world, :demonstrate(true))
        if not is_run { (before, is_run) = (now, true) }
      }
      :stop_demo => obey(edit world, :demonstrate(false))
      :hurry_demo => for cue in Cue.all[..=chance.below(4)] {
        if world.demo is none { break }
        while not world.tank().is_still() { world.advance(0.05) }
        world.demo = Demo { cue, pause: 0.0 }
        world.advance(0.05)
      }
      :replay => obey(edit world, :replay)
      :visit => for mode in [Mode.all[chance.below(4)], Mode.all[chance.below(4)], :throwing] {
        obey(edit world, :enter(mode))
      }
      :wait => run_for(edit world, 2)
      :undo => {
        obey(edit world, :undo)
        expect scene_of(world) == (before else now) and world.demo is none
        (before, is_run) = (none, false)
      }
    }

    expect Readout.of(world).can_undo == (before is not none)
    expect world.chosen is none
  }
}

test "a stone that's let go after Demo was pressed stops the demo, and is the step to undo" {
  var world = World()
  obey(edit world, :press(world.camera.to_window(point(100.0, 250.0))))
  obey(edit world, :demonstrate(true))
  run_for(edit world, 2)
  before = scene_of(world)
  obey(edit world, :release)
  run_for(edit world, 8)
  obey(edit world, :undo)
  expect before.tank.stones.size == 1 and scene_of(world) == before
}

test "a stone that a full tank refuses isn't a step" {
  var world = World()
  for _ in 0..100 { tap(edit world, 300.0, 200.0) }
  obey(edit world, :demonstrate(true))
  tap(edit world, 300.0, 200.0)
  obey(edit world, :undo)
  expect world.tank().incoming.size == 100
}

test "in the demo that the page opens with, Undo takes back just the latest stone" {
  var world = World()
  world.demo = Demo {}
  while world.tank().stones.size < 2 { world.advance(0.05) }
  obey(edit world, :undo)
  expect world.tank().stones.size == 1 and not Readout.of(world).can_undo
}

fn highest_place(world: World) -> Point {
  columns = world.tank().bed.columns
  top = columns.map(stack => stack.size).max() else panic("no columns")
  column = columns.find_where(stack => stack.size == top) else panic("one is the highest")
  point(F64(column) + 0.5, F64(top) - 0.5)
}

fn expect_traceable(edit world: World, place: Point) {
  expect is_in_window(world.camera, place)
  tap(edit world, place.x, place.y)
  expect world.display.traced?.journey.end() == place
}

test "the top of sixty boulders' heap is in the widest view, and Smooth gives a new page's view" {
  set_time_limit(600s)
  var world = on_laptop()
  obey(edit world, :choose_weight(:boulder))
  for turn in 0..60 {
    tap(edit world, F64(20 + turn % 10 * 60), world.camera.to_tank(point(0.0, 1.0)).y)
    while not world.tank().is_still() { world.advance(0.05) }
  }

  run_for(edit world, 3)
  expect world.tank().stones.size == 60 and not world.camera.is_zoomed_in()
  expect not is_in_window(on_laptop().camera, highest_place(world))
  expect_traceable(edit world, highest_place(world))

  obey(edit world, :smooth)
  run_for(edit world, 3)
  for corner in [point(0.0, 0.0), point(1280.0, 602.0)] {
    expect world.camera.to_tank(corner) == on_laptop().camera.to_tank(corner)
  }
}

data Canvas { width: Int, height: Int } where 300 <= width <= 2600 and 200 <= height <= 1400

data Spire { column: grain.Column, top: Int } where 151 <= top <= 1000

// A tank that's left alone doesn't slide, so this stands for a heap of any height.
fn raise(edit world: World, spire: Spire) {
  var bed = world.layers().pour()
  for taken in 0..spire.top - bed_depth {
    bed.tip((spire.column + 1 + taken % 600) % 640, spire.column)
  }

  world.rewind_to(Tank(bed))
}

fn expect_all_in_view(edit world: World) {
  run_for(edit world, 3)
  expect not world.camera.is_zoomed_in()
  for corner in [point(0.5, 0.5), point(639.5, 0.5), highest_place(world)] {
    expect_traceable(edit world, corner)
  }
}

fn pan_to(edit world: World, place: Point) {
  middle = point(world.camera.width, world.camera.height) / 2.0
  offset = middle - world.camera.to_window(place)
  obey(edit world, :move_camera(gestures.Motion {
    x: middle.x,
    y: middle.y,
    dx: offset.x,
    dy: offset.y,
  }))
}

fn expect_spire_in_reach(canvas: Canvas, spire: Spire, is_paused: Bool, turned: Canvas) {
  var world = World()
  world.camera.resize(F64(canvas.width), F64(canvas.height))
  new_page = copy world.camera
  raise(edit world, spire)
  if is_paused {
    world.throw(Stone(:pebble, 320.0, 2000.0))
    obey(edit world, :choose_pace(:paused))
  }

  expect_all_in_view(edit world)
  if is_in_window(new_page, highest_place(world) + point(0.0, 0.5)) {
    expect world.camera.to_tank(point(0.0, 0.0)) == new_page.to_tank(point(0.0, 0.0))
  }

  wheel_out = commands.Command.move_camera(gestures.Motion { x: 9.0, y: 9.0, scale: 0.01 })
  for (zoom, way_out) in [(2.0, wheel_out), (99.0, :zoom_by(0.0))] {
    obey(edit world, :zoom_by(zoom))
    run_for(edit world, 3)
    for place in [point(0.5, 0.5), highest_place(world)] {
      pan_to(edit world, place)
      expect_traceable(edit world, place)
    }

    obey(edit world, way_out)
    expect_all_in_view(edit world)
  }

  world.camera.resize(F64(turned.width), F64(turned.height))
  expect_all_in_view(edit world)
}

test "in any window, the widest view shows all the resting sand, and a close one can reach it" (
  canvas: Canvas,
  spire: Spire,
  is_paused: Bool,
  turned: Canvas,
) {
  set_time_limit(120s)
  expect_spire_in_reach(canvas, spire, is_paused, turned)
}

// These windows show up to 286, 302 and 311 mm, and a phone far more.
test "so it does for sand that only just fits, or only just doesn't" {
  set_time_limit(120s)
  (width, height) = each((1920, 700), (1280, 585), (1280, 602), (390, 663))
  top = each(285, 287, 300, 301, 303, 311, 312, 400)
  canvas = Canvas { width, height }
  expect_spire_in_reach(canvas, Spire { column: 639, top }, false, Canvas {
    width: 800,
    height: 270,
  })
}

test "a heap that's still sliding is in view, since the tally counts its grains as at rest" {
  set_time_limit(120s)
  var world = on_laptop()
  obey(edit world, :choose_weight(:boulder))
  for turn in 0..10 {
    while not world.tank().is_still() { world.advance(0.05) }
    tap(edit world, F64(20 + turn * 60), 310.0)
  }

  run_for(edit world, 2)
  while Readout.of(world).tally.moving > 0 { world.advance(0.05) }
  run_for(edit world, 1)
  expect not world.tank().is_still() and not is_in_window(on_laptop().camera, highest_place(world))
  expect_traceable(edit world, highest_place(world))
}
