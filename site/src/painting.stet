// The steps that a person takes under Paint, each of which is a whole stroke or a pattern.
part of world

// A stroke has ended, which began on these layers.
fn World.record_stroke(edit self, before: Layers) {
  if before == @layers { return }
  @earlier_layers.push(before)
  @chosen = @layers
}

// A pattern that's already on show isn't a step, but it's kept, since the demo may have poured it.
pub fn World.choose_pattern(edit self, pattern: Pattern) {
  if @mode() != :painting { return }
  layers = Layers.of(pattern)
  if layers != @layers { @earlier_layers.push(@layers) }
  @choose(layers)
}

fn World.take_back_paint(edit self) { @choose(@earlier_layers.pop() else return) }

fn World.choose(edit self, layers: Layers) {
  @pour(layers)
  @chosen = layers
}

pub fn World.take_chosen(edit self) -> Layers? { @chosen.take() }
