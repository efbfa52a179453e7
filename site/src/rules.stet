// The rules that every command keeps, which `obey` claims. Each compares the world as it `was`
// before the command with how it is `now`. They go under the headings of README.md.
part of commands

// The grains.

// Only painting changes the person's colors, or Undo as it brings theirs back from the demo's.
// Other colors only come on show with another tab, another round or another plan.
spec fn keeps_colors(command: Command, was: World, now: World) -> Bool {
  if paints(command, was) or brings_back_layers(command, was) { return true }
  now.own_work().tank.bed.pigments == was.own_work().tank.bed.pigments
    and (command.picks_tab()
      or command is :next_round
      or replans(command, was)
      or now.tank().bed.pigments == was.tank().bed.pigments)
}

spec fn paints(command: Command, world: World) -> Bool {
  match command {
    :press(_) | :choose_pattern(_) | :undo => world.mode() == :painting
    :point_at(_) | :leave => world.grip is :painting(_)
    else => false
  }
}

spec fn brings_back_layers(command: Command, world: World) -> Bool {
  command is :undo
    and world.mode() == :throwing
    and world.own.checkpoint is some(saved)
    and saved.layers != world.layers()
}

spec fn replans(command: Command, world: World) -> Bool {
  world.mode() == :setting and command is :release | :adjust(_) | :undo
}

// Throw.

// Choosing a tab opens it, and nothing else but a link does. That ends a replay's slow motion.
spec fn changes_tab_as_asked(command: Command, was: World, now: World) -> Bool {
  (if command is :enter(chosen) { now.mode() == chosen })
    and if now.mode() != was.mode() { command.picks_tab() and now.settings.pace == was.own_pace() }
}

// Neither a tab nor a link disturbs their tank, its speed or what they can undo. Nor does anything
// that's done in a challenge or under Set, but for choosing a speed.
spec fn keeps_own_tank(command: Command, was: World, now: World) -> Bool {
  if not command.picks_tab() and was.mode() is not :challenge | :setting { return true }
  if command is :choose_pace(_) { identical(now.own, was.own) } else { now.keeps_own_of(was) }
}

// Under Throw, nothing disturbs their tank unless Undo can bring it back, and only another step
// takes that way back from them.
spec fn leaves_a_way_back(command: Command, was: World, now: World) -> Bool {
  if was.mode() != :throwing or command.picks_tab() or command is :undo | :replay { return true }
  (identical(now.tank(), was.tank()) or identical(now.own.before_step(), some(was.tank())))
    and (command is :release | :smooth | :demonstrate(true)
      or identical(now.own.before_step(), was.own.before_step()))
}

// Undo gives back the tank and the layers from before the latest step, and stops the demo.
spec fn undoes_one_step(command: Command, was: World, now: World) -> Bool {
  if command is :undo and was.mode() == :throwing { now.has_undone(was) and now.demo is none }
}

// A run of the demo begins with what's there, and lasts until the person takes another step.
spec fn counts_a_run_as_one_step(command: Command, was: World, now: World) -> Bool {
  if was.own.is_in_run() {
    command.picks_tab()
      or command is :release | :smooth | :undo
      or identical(now.own.checkpoint, was.own.checkpoint)
  } else if command is :demonstrate(true) and was.mode() == :throwing {
    now.own.checkpoint is some(saved)
      and saved.is_before_demo
      and saved.layers == was.layers()
      and identical(saved.tank, was.tank())
  }
}

// Paint.

// Only what's done under Paint is kept, and a pattern always is. A stroke isn't while it goes on or
// if it's canceled, and a link keeps nothing unless it ends a stroke.
spec fn keeps_only_chosen_layers(command: Command, was: World, now: World) -> Bool {
  if was.mode() != :painting { return now.chosen == was.chosen }
  match command {
    :choose_pattern(pattern) =>
      now.layers() == Layers.of(pattern) and now.chosen == Layers.of(pattern)
    :point_at(_) | :leave => now.chosen == was.chosen
    :open_link(_) => was.grip is :painting(_) or now.chosen == was.chosen
    else => true
  }
}

// Challenge.

spec fn marks_answers_truly(command: Command, was: World, now: World) -> Bool {
  if command is :answer(chosen) { now.has_marked(chosen, was) }
}

// Only another tab or another round takes a round's questions, marks and sand away.
spec fn keeps_evidence(command: Command, was: World, now: World) -> Bool {
  command.picks_tab() or command is :next_round or now.keeps_evidence_of(was)
}

// Set.

// The plan only changes under Set, so it outlasts a change of tab, and a link doesn't fill it in.
spec fn keeps_plan(command: Command, was: World, now: World) -> Bool {
  if was.mode() != :setting or command.picks_tab() { now.draft.plan == was.draft.plan }
}

// Links.

// There's no demo after a link, whether it opens or is refused.
spec fn follows_links(command: Command, now: World) -> Bool {
  if command is :open_link(code) { now.has_followed(code) and now.demo is none }
}

// A class challenge keeps its marks and every grain through changes of tab, and whatever is done in
// the others.
spec fn keeps_class_challenge(command: Command, was: World, now: World) -> Bool {
  if command is :enter(_) or (was.mode() != :challenge and command is not :open_link(_)) {
    identical(now.class_lesson(), was.class_lesson())
  }
}
