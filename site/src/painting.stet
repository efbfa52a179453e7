// The steps that a person takes under Paint, each of which is a whole stroke or a pattern.
part of world

// A stroke pours its layers as it goes, and only becomes a step here.
pub fn World.end_stroke(edit self) {
  if @grip is not :painting(_) { return }
  @grip = :open
  before = @before_press.take() else return
  if before.layers != @layers { @earlier_layers.push(before.layers) }
}

pub fn World.choose_pattern(edit self, pattern: Pattern) {
  if @mode() != :painting { return }
  layers = Layers.of(pattern)
  if layers != @layers { @earlier_layers.push(@layers) }
  @pour(layers)
}

fn World.take_back_paint(edit self) { @pour(@earlier_layers.pop() else return) }
