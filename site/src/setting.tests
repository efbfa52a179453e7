import ./commands { Command, obey }
import ./helpers { drag, middles, place, run_for, tap, try_out }
import ./plan { Plan }
import ./readout { Readout }

test "a refused change gives its reason, and isn't a step" {
  var world = World()
  place(edit world, [(:medium, 320), (:medium, 200)])
  expect world.draft.refusal == :rims_meet
  place(edit world, [(:medium, 190), (:large, 570)])
  expect world.draft.refusal == :past_wall and middles(world) == [320, 190]
  place(edit world, [(:large, 563)])
  expect world.draft.refusal is none and middles(world) == [320, 190, 560]

  drag(edit world, point(190.0, 140.0), point(200.0, 140.0))
  expect world.draft.refusal == :rims_meet and middles(world) == [320, 190, 560]
  obey(edit world, :undo)
  expect world.draft.refusal is none and middles(world) == [320, 190]
}

test "an old refusal isn't given again on coming back to the plan" {
  var world = World()
  place(edit world, [(:medium, 10)])
  expect world.draft.refusal == :past_wall
  for mode in [Mode.throwing, :setting] { obey(edit world, :enter(mode)) }
  expect world.draft.refusal is none
}

test "a crater is dragged by any part of it, and a shaky tap only chooses it" {
  var world = World()
  world.camera.resize(390.0, 600.0)
  place(edit world, [(:large, 200), (:small, 500)])
  drag(edit world, point(260.0, 140.0), point(266.0, 140.0))
  expect middles(world) == [200, 500] and world.draft.chosen == 200
  drag(edit world, point(260.0, 140.0), point(301.0, 20.0))
  expect middles(world) == [240, 500] and world.draft.chosen == 240
}

test "a crater that's removed while another finger holds it stays removed" {
  var world = World()
  place(edit world, [(:small, 100), (:small, 300)])
  obey(edit world, :press(world.camera.to_window(point(300.0, 140.0))))
  obey(edit world, :adjust(:remove))
  obey(edit world, :point_at(world.camera.to_window(point(400.0, 140.0))))
  obey(edit world, :release)
  expect middles(world) == [100]
}

test "two craters can't be tried" {
  var world = World()
  place(edit world, [(:medium, 320), (:medium, 190)])
  obey(edit world, :try_plan)
  expect world.is_planning()
}

test "a try runs though Throw was paused, can't be disturbed, and ends at Edit or another tab" {
  set_time_limit(120s)
  var world = World()
  obey(edit world, :choose_pace(:paused))
  place(edit world, [(:medium, 320), (:medium, 500), (:medium, 140)])
  level = copy world.tank()
  try_out(edit world)
  (bed, tried) = (copy world.tank().bed, copy world.trial())
  for command in [Command.undo, :adjust(:remove), :smooth, :replay, :demonstrate(true), :try_plan] {
    obey(edit world, command)
  }

  tap(edit world, 230.0, 153.0)
  run_for(edit world, 2)
  expect world.tank().bed == bed and world.trial() == tried and middles(world) == [320, 500, 140]
  expect world.display.traced?.journey.thrown_by.is_empty() == false

  obey(edit world, each(Command.edit_plan, :enter(:challenge)))
  obey(edit world, :enter(:setting))
  expect world.is_planning() and world.tank() == level
}

type Tens = Int where 0 <= it <= 64
type Slot = Int where 0 <= it < 5
type Deed = tap(Span, Tens) | drag(Slot, Tens) | adjust(Slot, Adjustment) | undo | visit(Mode)

// Marks each millimeter from rim to rim, and sees whether any is marked twice or is past a wall.
fn fits(sites: [Site]) -> Bool {
  var covered = Set<Int>()
  for site in sites {
    radius = [45, 60, 75][Int(site.span)]
    for x in site.middle - radius..=site.middle + radius {
      if x < 0 or x > 640 or covered.has(x) { return false }
      covered.add(x)
    }
  }

  sites.size < 6
}

// Does the deed in the world, and returns the sites that it asks for.
fn perform(edit world: World, deed: Deed, take sites: List<Site>) -> List<Site> {
  match deed {
    :tap(span, tens) => {
      place(edit world, [(span, tens * 10)])
      sites.push(Site { middle: tens * 10, span })
    }
    :drag(turn, tens) if turn < sites.size => {
      drag(edit world, point(F64(sites[turn].middle), 140.0), point(F64(tens * 10), 140.0))
      sites[turn].middle = tens * 10
    }
    :adjust(turn, adjustment) if turn < sites.size => {
      obey(edit world, :choose_crater(sites[turn].middle))
      obey(edit world, :adjust(adjustment))
      match adjustment {
        :left => sites[turn].middle -= 10
        :right => sites[turn].middle += 10
        :earlier => sites.swap(turn, max(turn - 1, 0))
        :later => sites.swap(turn, min(turn + 1, sites.size - 1))
        :remove => _ = sites.remove(turn)
      }
    }
    :undo => obey(edit world, :undo)
    :visit(mode) => for next in [mode, :setting] { obey(edit world, :enter(next)) }
    else => {}
  }

  sites
}

test "whatever is done under Set, the plan agrees with a plain list of its changes" (
  deeds: List<Deed>,
) {
  set_time_limit(120s)
  var world = World(), history: List<List<Site>> = [[]]
  start: List<Deed> = [:tap(:small, 30), :tap(:small, 10), :tap(:medium, 55)]
  for deed in start + deeds + List.filled(deeds.size + 3, Deed.undo) {
    latest = copy history[history.size - 1]
    wanted = perform(edit world, deed, latest)
    if wanted != latest and fits(wanted) { history.push(wanted) }
    if deed == :undo and history.size > 1 { history.truncate(history.size - 1) }
    expect world.draft.plan.sites == history[history.size - 1]
    expect Readout.of(world).can_undo == (history.size > 1)
    for rank, middle in middles(world).sorted() {
      expect world.tank().bed.pigments[grain.poured_at(middle, 10)].name
        == ["coral", "saffron", "jade", "cobalt", "orchid"][rank]
    }
  }
}
