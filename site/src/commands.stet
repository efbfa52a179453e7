// Everything that a person can do to the world.
import extra/gestures
import ./draft { Adjustment }
import ./evidence { Crater }
import ./film { Pace }
import ./layers { Layers, Pattern }
import ./pigment { Pigment }
import ./places { Point }
import ./plan { Span }
import ./stone { Weight }
import ./world { Mode, World }

part rules

// Points are in the window's pixels. `leave` cancels any press, as when it turns into a pinch.
pub type Command =
  | press(Point)
  | point_at(Point)
  | release
  | leave
  | move_camera(gestures.Motion)
  | zoom_by(F64)
  | choose_weight(Weight)
  | choose_pace(Pace)
  | spotlight(Pigment?)
  | replay
  | undo
  | smooth
  | demonstrate(Bool)
  | enter(Mode)
  | choose_paint(Pigment)
  | choose_pattern(Pattern)
  | answer(older: Crater)
  | move_on
  | next_round
  | choose_span(Span)
  | choose_crater(middle: Int)
  | adjust(Adjustment)
  | try_plan
  | edit_plan
  | open_link(code: Text)

// These are the commands that can open another tab.
fn Command.picks_tab(self) -> Bool { self is :enter(_) | :open_link(_) }

// Its claims are spelled out in rules.stet.
pub fn obey(edit world: World, command: Command) {
  claim keeps_colors(command, old world, world)

  claim changes_tab_as_asked(command, old world, world)
  claim keeps_own_tank(command, old world, world)
  claim leaves_a_way_back(command, old world, world)
  claim undoes_one_step(command, old world, world)
  claim counts_a_run_as_one_step(command, old world, world)

  claim keeps_only_chosen_layers(command, old world, world)

  claim marks_answers_truly(command, old world, world)
  claim keeps_evidence(command, old world, world)

  claim keeps_plan(command, old world, world)

  claim follows_links(command, world)
  claim keeps_class_challenge(command, old world, world)

  starts_afresh = command.picks_tab() or command is :press(_)
  if starts_afresh { world.is_link_refused = false }
  if starts_afresh or command is :replay | :undo | :smooth | :move_camera(_) | :zoom_by(_) {
    world.demo = none
  }

  // A stroke that's still held, by the keyboard or another finger, is over before the next step.
  if starts_afresh or command is :choose_pattern(_) | :undo { world.end_stroke() }

  match command {
    :press(pixel) => world.press(pixel)
    :point_at(pixel) => world.point_at(pixel)
    :release => world.release()
    :leave => world.leave()
    :move_camera(gesture) => world.camera.follow(gesture)
    :zoom_by(factor) => world.camera.zoom_by(factor)
    :choose_weight(weight) => world.settings.weight = weight
    :choose_pace(pace) => world.set_pace(pace)
    :spotlight(pigment) => world.light(pigment)
    :replay => world.replay()
    :undo => world.undo()
    :smooth => world.smooth_own()
    :demonstrate(is_on) => if is_on { world.start_demo() } else { world.demo = none }
    :enter(mode) => world.enter(mode)
    :choose_paint(pigment) => world.settings.paint = pigment
    :choose_pattern(pattern) => world.choose_pattern(pattern)
    :answer(older) => world.answer(older)
    :move_on => world.move_on()
    :next_round => if world.challenge() is not none { world.start_round() }
    :choose_span(span) => world.choose_span(span)
    :choose_crater(middle) => world.choose_crater(middle)
    :adjust(adjustment) => world.adjust(adjustment)
    :try_plan => world.try_plan()
    :edit_plan => world.edit_plan()
    :open_link(code) => world.open_link(code)
  }
}
