// The steps that a person takes under Paint, each of which is a whole stroke or a pattern.
part of world

// The layers so far, and a level bed of them. `earlier` has those from before each step.
pub type Easel { pub readonly layers: Layers, pub readonly tank: Tank, earlier: List<Layers> = [] }
  claim @layers.give(@tank.bed.pigments)

// Painting never recolors a grain. It pours a fresh bed.
fn World.repaint(edit self, take layers: Layers) {
  :painting(easel) = edit @tab else return
  if layers == easel.layers { return }
  (easel.tank, easel.layers) = (Tank(layers.pour()), layers)
  @display.change_to(easel.tank, :pour)
}

// A stroke has ended, which began on these layers.
fn World.record_stroke(edit self, before: Layers) {
  :painting(easel) = edit @tab else return
  if before == easel.layers { return }
  easel.earlier.push(before)
  @chosen = easel.layers
}

// A pattern that's already on show isn't a step, but it's kept, since the demo may have poured it.
pub fn World.choose_pattern(edit self, pattern: Pattern) {
  claim @changes_only(:painting, old self)

  :painting(easel) = edit @tab else return
  layers = Layers.of(pattern)
  if layers != easel.layers { easel.earlier.push(easel.layers) }
  @choose(layers)
}

fn World.take_back_paint(edit self) {
  claim @changes_only(:painting, old self)

  :painting(easel) = edit @tab else return
  layers = easel.earlier.pop() else return
  @choose(layers)
}

fn World.choose(edit self, layers: Layers) {
  @repaint(layers)
  @chosen = layers
}

pub fn World.take_chosen(edit self) -> Layers? { @chosen.take() }
