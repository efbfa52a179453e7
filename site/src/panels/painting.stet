// The paints, and some ready-made patterns of layers.
import ../layers { Pattern }
import ../pigment { Pigment }
import ../session { send }
import ./swatch { Swatch }
import ./undo { Undo }

pub view Painting() {
  <div class="paints" role="group" aria-label="Paints">
    for pigment in Pigment.all {
      <button
        class="plain"
        aria-label="Paint with {pigment.name}"
        aria-pressed={session.shown.settings.paint == pigment}
        data-tip={pigment.label}
        on.click={send(:choose_paint(pigment))}
      >
        <Swatch pigment={pigment}/>
      </button>
    }
  </div>
  <div class="actions" role="group" aria-label="Patterns">
    for pattern in Pattern.all {
      <button class="ghost" on.click={send(:choose_pattern(pattern))}>{pattern.label}</button>
    }
  </div>
  <div class="actions"><Undo/></div>
}
