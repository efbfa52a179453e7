// Until someone takes over, the page plays the teacher. It throws a stone, traces a grain that was
// thrown, and after a few stones starts again on another pattern.
import ./grain { tank_width }
import ./layers { Layers, Pattern }
import ./motion
import ./places { point }
import ./stone { Stone, Weight }
import ./world { World }

const stones_per_bed = 5

pub type Cue = throw | trace | smooth | repaint

// What comes next, once the sand has been still for this many more seconds.
pub data Demo { cue: Cue = :throw, pause: F64 = 0.8 }

pub fn advance(edit world: World, seconds: F64) {
  claim identical(world.tab, old world.tab)
  claim world.mode() == :throwing or identical(world.own, old world.own)

  if not world.tank().is_still() or world.settings.pace == :paused { return }
  edit running = world.demo else return
  running.pause -= seconds
  if running.pause > 0.0 { return }

  world.demo = match running.cue {
    :throw => throw(edit world)
    :trace => trace_rim(edit world)
    :smooth => smooth(edit world)
    :repaint => repaint(edit world)
  }
}

// The first stone in a bed is a boulder near the middle, which shows the fold best.
fn throw(edit world: World) -> Demo {
  (x, vx) = (F64(world.chance.between(90, 550)), F64(world.chance.between(-3, 3)))
  weight = Weight.all[world.chance.below(2)]
  world.throw(
    if world.tank().stones.is_empty() {
      Stone(:boulder, tank_width / 2, 400.0, vy: -4.0)
    } else {
      Stone(weight, x - vx * 48.0, 400.0, vx, -4.0)
    }
  )
  world.stop_tracing()
  world.camera.pull_back()
  Demo { cue: :trace, pause: 0.3 }
}

// Looks at the blanket on whichever side of the latest crater has more room.
fn trace_rim(edit world: World) -> Demo {
  latest = world.tank().impacts.last() else return Demo {}
  outward = if latest.x > tank_width / 2 { -latest.radius } else { latest.radius }
  x = latest.x + outward * 1.45
  place = point(x, world.tank().surface[motion.column_at(x)] - 2.5)
  if world.tank().stones.size == 1 { world.camera.frame(place - point(outward * 0.4, 0.0), 330.0) }
  world.trace_at(place)
  Demo { cue: if world.tank().stones.size < stones_per_bed { :throw } else { :smooth }, pause: 4.0 }
}

fn smooth(edit world: World) -> Demo {
  world.smooth()
  Demo { cue: :repaint, pause: 2.0 }
}

// Layers that a person has painted are left alone.
fn repaint(edit world: World) -> Demo {
  if Pattern.all.find_where(pattern => Layers.of(pattern) == world.layers()) is some(at) {
    world.pour(Layers.of(Pattern.all[(at + 1) % Pattern.all.size]))
  }

  Demo {}
}
