// The steps that a person takes under Paint, each of which is a whole stroke or a pattern.
part of world

// A stroke pours its layers as it goes, and only becomes a step here.
pub fn World.end_stroke(edit self) {
  if @mode() != :painting or @grip is not :painting(_) { return }
  @grip = :open
  before = @before_press.take() else return
  if before.layers == @layers { return }
  @earlier_layers.push(before.layers)
  @chosen = @layers
}

// A pattern that's already on show isn't a step, but it's kept, since the demo may have poured it.
pub fn World.choose_pattern(edit self, pattern: Pattern) {
  if @mode() != :painting { return }
  layers = Layers.of(pattern)
  if layers != @layers { @earlier_layers.push(@layers) }
  @choose(layers)
}

fn World.take_back_paint(edit self) { @choose(@earlier_layers.pop() else return) }

fn World.choose(edit self, layers: Layers) {
  @pour(layers)
  @chosen = layers
}

pub fn World.take_chosen(edit self) -> Layers? { @chosen.take() }
