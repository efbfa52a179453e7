// The canvas, and the words that lie over it.
import browser
import ../places { point }
import ../session { send }
import ./swatch { Swatch }

pub view Stage() {
  <div class="stage">
    <canvas
      role="img"
      aria-label="A glass tank of layered sand, seen from the side."
      on.mount={await session.play(element)}
      on.pointerdown={if event.button == 0 { send(:press(point(event.x, event.y))) }}
      on.pointermove={send(:point_at(point(event.x, event.y)))}
      on.pointerup={send(:release)}
      on.pointercancel={send(:leave)}
      on.pointerleave={send(:leave)}
    ></canvas>
    for label in session.shown.ruler {
      <span
        class="pin ruler"
        aria-hidden="true"
        style.left="{label.at.x}px"
        style.top="{label.at.y}px"
      >
        {label.text}
      </span>
    }
    <header>
      <hgroup>
        <h1>"Craters in Colored Sand"</h1>
        <p>{session.shown.hint}</p>
      </hgroup>
      if session.shown.caption is some(caption) {
        <div class="caption">
          <strong><Swatch pigment={caption.pigment}/>{caption.title}</strong>
          <p>{caption.story}</p>
        </div>
      }
    </header>
    if session.has_gpu == false {
      <p class="notice" role="alert">"This page needs a browser with WebGPU."</p>
    }
  </div>
}
