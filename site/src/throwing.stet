// The steps that a person takes under Throw: a stone, a Smooth, or a run of the demo. What the demo
// does goes by `throw`, `smooth` and `pour`, which leave the checkpoint alone.
part of world

// The tank that Undo would bring back.
pub spec fn World.tank_before_step(self) -> Tank? {
  if @checkpoint is some(saved) { saved.tank } else { @last_throw?.tank }
}

// The latest step is a run of the demo, whether or not it's still going.
pub fn World.is_in_run(self) -> Bool { @checkpoint?.is_before_demo == true }

fn World.throw_own(edit self, stone: Stone) {
  if @tank.is_full() { return }
  (@checkpoint, @demo) = (none, none)
  @throw(stone)
}

// A second press finds nothing to smooth, and mustn't take the place of the first.
pub fn World.smooth_own(edit self) {
  if @mode() != :throwing or (@tank.stones.is_empty() and @tank.incoming.is_empty()) { return }
  @checkpoint = Checkpoint { layers: @layers, tank: @tank, is_before_demo: false }
  @smooth()
}

pub fn World.start_demo(edit self) {
  if @mode() != :throwing { return }
  if not @is_in_run() {
    @checkpoint = Checkpoint { layers: @layers, tank: @tank, is_before_demo: true }
  }

  @demo = Demo {}
}

fn World.take_back_step(edit self) {
  saved = @checkpoint.take() else return @take_back_stone()
  @pour(saved.layers)
  @go_back_to(saved.tank)
}

fn World.take_back_stone(edit self) {
  last = @last_throw.take() else return
  @go_back_to(last.tank)
}

// A grain that's being traced still is.
fn World.go_back_to(edit self, take tank: Tank) {
  proved require @layers.give(tank.bed.pigments)

  followed = @display.traced?.journey.grain
  @show(tank, :rewind)
  if followed is some(it) { @trace(it) }
}

// Throws the last stone again, in slow motion until the sand stops.
pub fn World.replay(edit self) {
  stone = @last_throw?.stone else return
  @take_back_stone()
  @throw(stone)
  (@settings.pace, @is_replaying) = (:slow, true)
}
