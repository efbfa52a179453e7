// The person's own tank, and the steps that they take under Throw: a stone, a Smooth, or a run of
// the demo. What the demo does goes by `throw`, `smooth` and `pour`, which leave the checkpoint
// alone. None of this does anything while another tab is open.
part of world

// The latest stone, and the tank as it was before.
pub data LastThrow { tank: Tank, stone: Stone }

// What was there before a Smooth, or before a run of the demo that the person started. While
// there's one, Undo goes back to it, whatever has been thrown since by the demo or a replay.
pub data Checkpoint { layers: Layers, tank: Tank, is_before_demo: Bool }

pub type OwnTank {
  pub readonly layers: Layers,
  pub readonly tank: Tank,
  pub readonly last_throw: LastThrow? = none,
  pub readonly checkpoint: Checkpoint? = none,
}
  // In this tank, and in any that can come back, each grain has the color poured at its home.
  claim @layers.give(@tank.bed.pigments)
  claim if @last_throw is some(last) { @layers.give(last.tank.bed.pigments) }
  claim if @checkpoint is some(saved) { saved.layers.give(saved.tank.bed.pigments) }

// The tank that Undo would bring back.
pub spec fn OwnTank.before_step(self) -> Tank? {
  if @checkpoint is some(saved) { saved.tank } else { @last_throw?.tank }
}

// The latest step is a run of the demo, whether or not it's still going.
pub fn OwnTank.is_in_run(self) -> Bool { @checkpoint?.is_before_demo == true }

fn OwnTank.set_checkpoint(edit self, is_before_demo: Bool = false) {
  @checkpoint = Checkpoint { layers: @layers, tank: @tank, is_before_demo }
}

// The tank and the layers are those from before the latest step, if there was one.
pub spec fn World.has_undone(self, was: World) -> Bool {
  identical(@own.tank, was.own.before_step() else was.own.tank)
    and @own.layers == (was.own.checkpoint?.layers else was.own.layers)
}

pub fn World.throw(edit self, stone: Stone) {
  if @mode() != :throwing or @own.tank.is_full() { return }
  @own.last_throw = LastThrow { tank: @own.tank, stone }
  @own.tank.throw(stone)
  if @settings.pace == :paused or @is_replaying { @set_pace(:normal) }
}

pub fn World.smooth(edit self) {
  if @mode() == :throwing { @rewind_to(Tank(@own.layers.pour())) }
}

// Other layers never recolor a grain. They pour a fresh bed.
pub fn World.pour(edit self, take layers: Layers) {
  if @mode() != :throwing or layers == @own.layers { return }
  (@own.tank, @own.layers, @own.last_throw) = (Tank(layers.pour()), layers, none)
  @display.change_to(@own.tank, :pour)
}

fn World.rewind_to(edit self, take tank: Tank) {
  proved require @mode() == :throwing and @own.layers.give(tank.bed.pigments)

  (@own.tank, @own.last_throw) = (tank, none)
  @display.change_to(@own.tank, :rewind)
  @end_replay()
}

fn World.throw_own(edit self, stone: Stone) {
  claim @changes_only(:throwing, old self) and @own.tank.bed.pigments == old @own.tank.bed.pigments

  if @mode() != :throwing or @own.tank.is_full() { return }
  (@own.checkpoint, @demo) = (none, none)
  @throw(stone)
}

// A second press finds nothing to smooth, and mustn't take the place of the first.
pub fn World.smooth_own(edit self) {
  claim @changes_only(:throwing, old self) and @own.tank.bed.pigments == old @own.tank.bed.pigments

  if @mode() != :throwing { return }
  if @own.tank.stones.is_empty() and @own.tank.incoming.is_empty() { return }
  @own.set_checkpoint()
  @smooth()
}

pub fn World.start_demo(edit self) {
  if @mode() != :throwing { return }
  if not @own.is_in_run() { @own.set_checkpoint(is_before_demo: true) }
  @demo = Demo {}
}

fn World.take_back_step(edit self) {
  proved require @mode() == :throwing
  claim @changes_only(:throwing, old self) and identical(@demo, old @demo) and @has_undone(old self)
  claim if @own.layers == old @own.layers { @own.tank.bed.pigments == old @own.tank.bed.pigments }

  saved = @own.checkpoint.take() else return @take_back_stone()
  @pour(saved.layers)
  @go_back_to(saved.tank)
}

fn World.take_back_stone(edit self) {
  proved require @mode() == :throwing

  last = @own.last_throw.take() else return
  @go_back_to(last.tank)
}

// A grain that's being traced still is.
fn World.go_back_to(edit self, take tank: Tank) {
  proved require @mode() == :throwing and @own.layers.give(tank.bed.pigments)

  followed = @display.traced?.journey.grain
  @rewind_to(tank)
  if followed is some(it) { @trace(it) }
}

pub fn World.can_replay(self) -> Bool { @mode() == :throwing and @own.last_throw is not none }

// Throws the last stone again, in slow motion until the sand stops.
pub fn World.replay(edit self) {
  claim @changes_only(:throwing, old self) and @own.tank.bed.pigments == old @own.tank.bed.pigments

  if @mode() != :throwing { return }
  stone = @own.last_throw?.stone else return
  @take_back_stone()
  @throw(stone)
  (@settings.pace, @is_replaying) = (:slow, true)
}
