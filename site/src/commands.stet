// Everything that a person can do to the world.
import extra/gestures
import ./draft { Adjustment }
import ./evidence { Crater }
import ./film { Pace }
import ./findings { was_dug_before, was_dug_first }
import ./layers { Layers, Pattern }
import ./link { Link }
import ./pigment { Pigment }
import ./places { Point }
import ./plan { Span }
import ./stone { Weight }
import ./world { Mode, World }

// Points are in the window's pixels. `leave` cancels any press, as when it turns into a pinch.
pub type Command =
  | press(Point)
  | point_at(Point)
  | release
  | leave
  | move_camera(gestures.Motion)
  | zoom_by(F64)
  | choose_weight(Weight)
  | choose_pace(Pace)
  | spotlight(Pigment?)
  | replay
  | undo
  | smooth
  | demonstrate(Bool)
  | enter(Mode)
  | choose_paint(Pigment)
  | choose_pattern(Pattern)
  | answer(older: Crater)
  | move_on
  | next_round
  | choose_span(Span)
  | choose_crater(middle: Int)
  | adjust(Adjustment)
  | try_plan
  | edit_plan
  | open_link(code: Text)

spec fn paints(command: Command, world: World) -> Bool {
  match command {
    :press(_) | :choose_pattern(_) | :undo => world.mode() == :painting
    :point_at(_) | :leave => world.grip is :painting(_)
    else => false
  }
}

spec fn replans(command: Command, world: World) -> Bool {
  world.mode() == :setting and command is :release | :adjust(_) | :undo
}

spec fn may_recolor(command: Command, world: World) -> Bool {
  paints(command, world)
    or (command is :undo
      and world.mode() == :throwing
      and world.own.checkpoint is some(saved)
      and saved.layers != world.layers())
}

pub fn obey(edit world: World, command: Command) {
  // Either answer that's offered is marked right just if that crater's stone really fell first.
  claim if command is :answer(chosen) and old world.open_pair() is some(asked) {
    if chosen == asked.older or chosen == asked.younger {
      other = if chosen == asked.older { asked.younger } else { asked.older }
      world.challenge()?.quiz?.mark() == was_dug_before(chosen, other, world.tank().impacts)
    }
  }

  // Any of the round's craters is marked right as the oldest just if the very first stone dug it.
  claim if command is :answer(chosen) and old world.awaits_oldest() {
    if world.challenge() is some(round) and round.lineup.craters.has(chosen) {
      round.quiz?.mark() == was_dug_first(chosen, world.tank().impacts)
    }
  }

  claim if command is not :enter(_) | :open_link(_) | :next_round {
    world.keeps_evidence_of(old world)
  }

  // Choosing a tab opens it, and nothing else but a link does.
  claim if command is not :open_link(_) {
    world.mode() == if command is :enter(chosen) { chosen } else { old world.mode() }
  }

  // A link begins its own challenge behind the curtain, or else is refused. There's no demo.
  claim if command is :open_link(code) {
    world.demo is none
      and if Link.read(code) is some(sent) {
        world.challenge()?.origin == :class(sent)
          and world.is_hidden()
          and world.tank().throws() == 0
      } else {
        world.is_link_refused and world.mode() == :throwing
      }
  }

  // A class challenge keeps its marks and every grain through changes of tab, and whatever is done
  // in the others.
  claim if command is :enter(_)
      or (old world.challenge() is none and command is not :open_link(_)) {
    identical(world.class_lesson(), old world.class_lesson())
  }

  // The plan only changes under Set, so it outlasts a change of tab, and a link doesn't fill it in.
  claim if old world.mode() != :setting or command is :enter(_) | :open_link(_) {
    world.draft.plan == old world.draft.plan
  }

  // Opening a link leaves the layers alone, and keeps none unless it ends a stroke.
  claim if command is :open_link(_) and old world.grip is not :painting(_) {
    world.layers() == old world.layers() and world.chosen == old world.chosen
  }

  // Painting isn't refused.
  claim if command is :choose_pattern(pattern) and world.mode() == :painting {
    world.layers() == Layers.of(pattern) and world.chosen == Layers.of(pattern)
  }

  // Only what's done under Paint is kept, and a stroke isn't while it goes on or if it's canceled.
  claim if old world.mode() != :painting or command is :point_at(_) | :leave {
    world.chosen == old world.chosen
  }

  // Only painting changes the person's colors, or Undo as it brings theirs back from the demo's. A
  // challenge's are only on show during it.
  claim if not may_recolor(command, old world) {
    world.own_work().tank.bed.pigments == old world.own_work().tank.bed.pigments
  }

  claim if not may_recolor(command, old world)
      and not replans(command, old world)
      and command is not :enter(_) | :open_link(_) | :next_round {
    world.tank().bed.pigments == old world.tank().bed.pigments
  }

  // Changing tabs doesn't disturb their tank, or what they can undo, and nor does opening a link,
  // or anything that's done in a challenge or under Set.
  claim if command is :enter(_) | :open_link(_) or old world.mode() is :challenge | :setting {
    identical(world.own_work(), old world.own_work())
  }

  // Nor does any of that change its speed, though a change of tab ends a replay's slow motion.
  claim if command is :enter(_) | :open_link(_) or old world.mode() is :challenge | :setting {
    command is :choose_pace(_) or world.own_pace() == old world.own_pace()
  }

  claim if world.mode() != old world.mode() { world.settings.pace == old world.own_pace() }

  // Under Throw, nothing disturbs a person's tank unless Undo can bring it back.
  claim if old (world.mode() == :throwing and not paints(command, world)) {
    command is :undo | :replay | :enter(_) | :open_link(_)
      or identical(world.tank(), old world.tank())
      or identical(world.own.before_step(), some(old world.tank()))
  }

  // Only another step takes that way back from them.
  claim if command is not :release
      | :smooth
      | :demonstrate(true)
      | :undo
      | :replay
      | :enter(_)
      | :open_link(_) {
    old (world.mode() != :throwing or paints(command, world))
      or identical(world.own.before_step(), old world.own.before_step())
  }

  claim if command is :undo and world.mode() == :throwing {
    identical(world.tank(), old (world.own.before_step() else world.tank()))
      and world.layers() == old (world.own.checkpoint?.layers else world.layers())
      and world.demo is none
  }

  // A run of the demo begins with what's there, and lasts until the person takes another step.
  claim if command is :demonstrate(true)
      and old (world.mode() == :throwing and not world.own.is_in_run()) {
    world.own.checkpoint is some(saved)
      and saved.is_before_demo
      and saved.layers == old world.layers()
      and identical(saved.tank, old world.tank())
  }

  claim if old world.own.is_in_run()
      and command is not :release | :smooth | :undo | :enter(_) | :open_link(_) {
    identical(world.own.checkpoint, old world.own.checkpoint)
  }

  if command is :press(_)
      | :replay
      | :undo
      | :smooth
      | :enter(_)
      | :open_link(_)
      | :move_camera(_)
      | :zoom_by(_) {
    world.demo = none
  }

  if command is :press(_) | :enter(_) | :open_link(_) { world.is_link_refused = false }

  // A stroke that's still held, by the keyboard or another finger, is over before the next step.
  if command is :press(_) | :choose_pattern(_) | :undo | :enter(_) | :open_link(_) {
    world.end_stroke()
  }

  match command {
    :press(pixel) => world.press(pixel)
    :point_at(pixel) => world.point_at(pixel)
    :release => world.release()
    :leave => world.leave()
    :move_camera(gesture) => world.camera.follow(gesture)
    :zoom_by(factor) => world.camera.zoom_by(factor)
    :choose_weight(weight) => world.settings.weight = weight
    :choose_pace(pace) => world.set_pace(pace)
    :spotlight(pigment) => world.light(pigment)
    :replay => world.replay()
    :undo => world.undo()
    :smooth => world.smooth_own()
    :demonstrate(is_on) => if is_on { world.start_demo() } else { world.demo = none }
    :enter(mode) => world.enter(mode)
    :choose_paint(pigment) => world.settings.paint = pigment
    :choose_pattern(pattern) => world.choose_pattern(pattern)
    :answer(older) => world.answer(older)
    :move_on => world.move_on()
    :next_round => if world.challenge() is not none { world.start_round() }
    :choose_span(span) => world.choose_span(span)
    :choose_crater(middle) => world.choose_crater(middle)
    :adjust(adjustment) => world.adjust(adjustment)
    :try_plan => world.try_plan()
    :edit_plan => world.edit_plan()
    :open_link(code) => world.open_link(code)
  }
}
